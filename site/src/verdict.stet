// What the report says about a finished trip.
import ./booking { Booking }
import ./outfit { Drop }
import ./score { dollars, tour_fee }
import ./terminal { Terminal }
import ./tour { Tour }
import ./trip { Trip }

pub const moved_on = "This tour has moved on in another tab."

pub fn headline(trip: Trip) -> Str {
  match trip.stars() {
    0 => "The plane left without her"
    1 => "Aboard, at a price"
    2 => "She made it!"
    else => "She beat the airline!"
  }
}

// Sets what she dropped against the fee that she avoided.
pub fn reckoning(trip: Trip) -> Text {
  (fee, lost) = (trip.booking.fee(), trip.outfit.lost_value())
  if trip.outcome != :boarded {
    return "{shortfall(trip)} At least she didn't pay the {dollars(fee)}."
  }

  "She dodged a {dollars(fee)} fee, and left {dollars(lost)} of clothes in the terminal. {balance(fee, lost)}"
}

fn balance(fee: Int, lost: Int) -> Text {
  if lost < fee {
    "She's {dollars(fee - lost)} ahead."
  } else if lost == fee {
    "She broke even."
  } else {
    "The fee would have been {dollars(lost - fee)} cheaper."
  }
}

fn shortfall(trip: Trip) -> Text {
  meters = ((trip.terminal.finish() - trip.body.position.x) / 100.0).ceil()
  "The gate closed when she was {max(meters, 1.0)} m away."
}

// `tour` is as this trip left it.
pub fn tour_headline(trip: Trip, tour: Tour) -> Text {
  if trip.outcome != :boarded { return headline(trip) }
  match tour.stars() {
    0 => "Aboard flight {tour.boardings.size} of 5"
    1 => "Home, at a price"
    2 => "She made it home!"
    else => "She beat the airline!"
  }
}

pub fn homecoming(tour: Tour) -> Text {
  (layers, lost) = (tour.packing.layers.size.with_noun("layer", "layers"), tour.lost_value())
  "She's home in {layers}, after {tour.seconds().to_fixed(1)} s of running. She dodged a {dollars(tour_fee)} fee, and left {dollars(lost)} of clothes around the world. {balance(tour_fee, lost)}"
}

pub fn tour_reckoning(trip: Trip, tour: Tour) -> Text {
  if tour.is_home() { return homecoming(tour) }
  so_far = "So far she has lost {dollars(tour.lost_value())} of clothes, against a {dollars(tour_fee)} fee."
  if trip.outcome == :boarded { return so_far }
  "{shortfall(trip)} She's back at check-in, in all that she arrived in. {so_far}"
}

// What's written under a boarding photo.
pub fn caption(booking: Booking, layers: Size) -> Text {
  bound = match booking {
    :single(flight) => "Off to {flight.city}"
    :connecting(connection) => if connection.airport.next() is some(next) {
      "Off to {next.city}"
    } else {
      "Home"
    }
  }

  "{bound} in {layers.with_noun("layer", "layers")}!"
}

pub fn hint(trip: Trip) -> Str {
  if trip.outcome == :boarded {
    "For three stars, put cheaper and bulkier things on the outside."
  } else {
    "Put the fabrics in the order that the route needs them, and peel as she gets there."
  }
}

pub fn place_of(drop: Drop, terminal: Terminal) -> Text { terminal.stretch_at(F64(drop.at)).name }
