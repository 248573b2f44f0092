// The order that Suggest gives.
import ./booking { Booking, most_for_a_fabric }
import ./garments { Garment }
import ./outfit { width_of }
import ./packing { Packing }
import ./terminal { Terminal }

pub fn suggest(booking: Booking, packing: Packing) -> Packing {
  if booking is :single(flight) {
    flight.suggested()
  } else {
    fit_to(booking.terminal(packing), packing)
  }
}

// Walks the route, and picks a layer for each stretch and enough to shed for each doorway. It goes
// by what she has on, and not by its order.
fn fit_to(terminal: Terminal, packing: Packing) -> Packing {
  claim result.lost == packing.lost and is_permutation(result.layers, packing.layers)

  var spare =
    Garment.all.filter(garment => packing.layers.has(garment)).sorted_by(cents_a_centimeter)
  var outer = List<Garment>()

  // The last of `outer`, unless a doorway has taken it.
  var showing: Garment? = none
  for stretch in terminal.stretches {
    if stretch.opening is some(opening) {
      if width_of(spare) + (showing?.bulk else 0) > opening { showing = none }
      while width_of(spare) > opening { outer.push(spare.remove(0)) }
    } else if stretch.kind.suits is some(fabric) and showing?.fabric != fabric {
      // No tip would say to peel a dearer one, so it would hide the layers under it.
      at = spare.find_where(
        garment => garment.fabric == fabric and garment.price <= most_for_a_fabric
      ) else continue
      showing = spare[at]
      outer.push(spare.remove(at))
    }
  }

  packing.with_outermost(outer + spare)
}

fn cents_a_centimeter(garment: Garment) -> Int { 100 * garment.price / garment.bulk }
