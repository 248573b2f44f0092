// The order that Suggest gives.
import ./booking { Booking, most_for_a_fabric }
import ./garments { Fabric, Garment }
import ./outfit { bare_width, width_of }
import ./packing { Packing }
import ./terminal { Terminal }

pub fn suggest(booking: Booking, packing: Packing) -> Packing {
  if booking is :single(flight) {
    flight.suggested()
  } else {
    fit_to(booking.terminal(packing), packing)
  }
}

// Walks the route, and picks a layer for each stretch and enough to shed for each doorway. A
// doorway spares one garment of each fabric that's first needed after it, even if dearer things go
// instead. It goes by what she has on, and not by its order.
fn fit_to(terminal: Terminal, packing: Packing) -> Packing {
  claim result.lost == packing.lost and is_permutation(result.layers, packing.layers)

  var plan = Plan(packing)
  for index, stretch in terminal.stretches {
    if stretch.opening is some(opening) {
      plan.shed_for(opening, first_needed_after(terminal, index))
    } else if stretch.kind.suits is some(fabric) {
      plan.show(fabric)
    }
  }

  packing.with_outermost(plan.placed + plan.spare)
}

// An order that's been worked out as far as some point on the route.
type Plan {
  // These run from the outermost layer inward.
  placed: List<Garment> = [],
  // The rest, with the cheapest for its bulk first.
  spare: List<Garment>,
  // The last of `placed`, unless a doorway has taken it.
  showing: Garment? = none,
}

fn Plan.new(packing: Packing) -> Plan {
  worn = Garment.all.filter(garment => packing.layers.has(garment))
  Plan { spare: worn.sorted_by(cents_a_centimeter) }
}

// Has this fabric outermost for the next stretch, if it isn't already and a spare garment serves.
fn Plan.show(edit self, fabric: Fabric) {
  if @showing?.fabric == fabric { return }
  at = @spare.find_where(garment => serves(garment, fabric)) else return
  @showing = @spare[at]
  @placed.push(@spare.remove(at))
}

// Gives a doorway enough for her to fit, and saves the fabrics `to_come` if it can.
fn Plan.shed_for(edit self, opening: Int, to_come: [Fabric]) {
  if width_of(@spare) + (@showing?.bulk else 0) > opening { @showing = none }
  to_save = to_come.filter(fabric => @spare.any(garment => serves(garment, fabric)))
  while width_of(@spare) > opening {
    @placed.push(@spare.remove(next_to_shed(@spare, to_save, opening)))
  }
}

// No tip would say to peel a dearer one, so it would hide the layers under it.
fn serves(garment: Garment, fabric: Fabric) -> Bool {
  garment.fabric == fabric and garment.price <= most_for_a_fabric
}

fn first_needed_after(terminal: Terminal, stretch_index: Size) -> List<Fabric> {
  Fabric.all.filter(
    fabric => terminal.stretches.find_where(stretch => stretch.kind.suits == fabric) is some(first)
      and first > stretch_index
  )
}

// The first of `spare` that she can give up, and still get one of each of `fabrics` through the
// opening. If she can't get them all through anyway, it's just the first.
fn next_to_shed(spare: [Garment], fabrics: [Fabric], opening: Int) -> Size {
  spare.find_where(
    shed => least_width(spare.filter(garment => garment != shed), fabrics) is some(width)
      and width <= opening
  ) else 0
}

// Her width in just the thinnest of `garments` that serve `fabrics`, or none if one isn't served.
fn least_width(garments: [Garment], fabrics: [Fabric]) -> Int? {
  var width = bare_width
  for fabric in fabrics {
    width += try garments.filter(garment => serves(garment, fabric)).map(it => it.bulk).min()
  }

  width
}

fn cents_a_centimeter(garment: Garment) -> Int { 100 * garment.price / garment.bulk }
