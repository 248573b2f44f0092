// The order that Suggest gives.
import ./booking { Booking, most_for_a_fabric }
import ./garments { Fabric, Garment }
import ./outfit { bare_width, width_of }
import ./packing { Packing }
import ./terminal { Terminal }

pub fn suggest(booking: Booking, packing: Packing) -> Packing {
  if booking is :single(flight) {
    flight.suggested()
  } else {
    fit_to(booking.terminal(packing), packing)
  }
}

// Walks the route, and picks a layer for each stretch and enough to shed for each doorway. It goes
// by what she has on, and not by its order.
fn fit_to(terminal: Terminal, packing: Packing) -> Packing {
  claim result.lost == packing.lost and is_permutation(result.layers, packing.layers)

  var spare =
    Garment.all.filter(garment => packing.layers.has(garment)).sorted_by(cents_a_centimeter)
  var outer = List<Garment>()

  // The last of `outer`, unless a doorway has taken it.
  var showing: Garment? = none
  for i, stretch in terminal.stretches {
    if stretch.opening is some(opening) {
      if width_of(spare) + (showing?.bulk else 0) > opening { showing = none }
      to_come = first_needed_after(terminal, i)
        .filter(fabric => spare.any(garment => serves(garment, fabric)))
      while width_of(spare) > opening {
        outer.push(spare.remove(next_to_shed(spare, to_come, opening)))
      }
    } else if stretch.kind.suits is some(fabric) and showing?.fabric != fabric {
      at = spare.find_where(garment => serves(garment, fabric)) else continue
      showing = spare[at]
      outer.push(spare.remove(at))
    }
  }

  packing.with_outermost(outer + spare)
}

// No tip would say to peel a dearer one, so it would hide the layers under it.
fn serves(garment: Garment, fabric: Fabric) -> Bool {
  garment.fabric == fabric and garment.price <= most_for_a_fabric
}

fn first_needed_after(terminal: Terminal, doorway: Size) -> List<Fabric> {
  Fabric.all.filter(
    fabric => terminal.stretches.find_where(stretch => stretch.kind.suits == fabric) is some(first)
      and first > doorway
  )
}

// The first of `spare` that she can give up, and still get one of each of `fabrics` through the
// opening. If she can't get them all through anyway, it's just the first.
fn next_to_shed(spare: [Garment], fabrics: [Fabric], opening: Int) -> Size {
  spare.find_where(
    shed => least_width(spare.filter(garment => garment != shed), fabrics) is some(width)
      and width <= opening
  ) else 0
}

// Her width in just the thinnest of `garments` that serve `fabrics`, or none if one isn't served.
fn least_width(garments: [Garment], fabrics: [Fabric]) -> Int? {
  var width = bare_width
  for fabric in fabrics {
    width += try garments.filter(garment => serves(garment, fabric)).map(it => it.bulk).min()
  }

  width
}

fn cents_a_centimeter(garment: Garment) -> Int { 100 * garment.price / garment.bulk }
