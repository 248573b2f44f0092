// What the report says about a finished trip.
import ./ending { Ending }
import ./outfit { Drop }
import ./score { dollars, tour_fee }
import ./terminal { Terminal }
import ./tour { Tour }
import ./trip { Trip }

pub const moved_on = "This tour has moved on in another tab."

pub fn headline(trip: Trip, ending: Ending) -> Text {
  match ending {
    :caught_flight(_) => match trip.stars() {
      1 => "Aboard, at a price"
      2 => "She made it!"
      else => "She beat the airline!"
    }
    :home(tour) => match tour.stars() {
      1 => "Home, at a price"
      2 => "She made it home!"
      else => "She beat the airline!"
    }
    :caught_connection(tour, _) => "Aboard flight {tour.boardings.size} of 5"
    :missed_flight | :missed_connection(_) => "The plane left without her"
    :tour_moved_on => moved_on
  }
}

// The stars beside the headline. A tour shows none, not even hollow ones, until she's home.
pub fn stars_shown(trip: Trip, ending: Ending) -> Int? {
  match ending {
    :caught_flight(_) | :missed_flight => trip.stars()
    :home(tour) => tour.stars()
    else => none
  }
}

// Sets what she dropped against the fee that she avoided.
pub fn reckoning(trip: Trip, ending: Ending) -> Text {
  (fee, lost) = (trip.booking.fee(), trip.outfit.lost_value())
  match ending {
    :caught_flight(_) => "She dodged a {dollars(fee)} fee, and left {dollars(lost)} of clothes in the terminal. {balance(fee, lost)}"
    :missed_flight => "{shortfall(trip)} At least she didn't pay the {dollars(fee)}."
    :caught_connection(tour, _) => losses_so_far(tour)
    :missed_connection(tour) =>
      "{shortfall(trip)} She's back at check-in, in all that she arrived in. {losses_so_far(tour)}"
    :home(tour) => homecoming(tour)
    :tour_moved_on => "So this run changes nothing."
  }
}

pub fn homecoming(tour: Tour) -> Text {
  (layers, lost) = (tour.packing.layers.size.with_noun("layer", "layers"), tour.lost_value())
  "She's home in {layers}, after {tour.seconds().to_fixed(1)} s of running. She dodged a {dollars(tour_fee)} fee, and left {dollars(lost)} of clothes around the world. {balance(tour_fee, lost)}"
}

fn losses_so_far(tour: Tour) -> Text {
  "So far she has lost {dollars(tour.lost_value())} of clothes, against a {dollars(tour_fee)} fee."
}

fn balance(fee: Int, lost: Int) -> Text {
  if lost < fee {
    "She's {dollars(fee - lost)} ahead."
  } else if lost == fee {
    "She broke even."
  } else {
    "The fee would have been {dollars(lost - fee)} cheaper."
  }
}

fn shortfall(trip: Trip) -> Text {
  meters = ((trip.terminal.finish() - trip.body.position.x) / 100.0).ceil()
  "The gate closed when she was {max(meters, 1.0)} m away."
}

pub fn hint(trip: Trip, ending: Ending) -> Text? {
  match ending {
    :caught_flight(_) if trip.stars() < 3 =>
      "For three stars, put cheaper and bulkier things on the outside."
    :missed_flight | :missed_connection(_) =>
      "Put the fabrics in the order that the route needs them, and peel as she gets there."
    else => none
  }
}

// What's written under the photo of a boarding for `city`.
pub fn caption(trip: Trip, city: Str) -> Text {
  "Off to {city} in {trip.outfit.worn.size.with_noun("layer", "layers")}!"
}

pub fn place_of(drop: Drop, terminal: Terminal) -> Text { terminal.stretch_at(F64(drop.at)).name }
