// What the report says about a finished trip.
import ./outfit { Drop }
import ./terminal { Terminal }
import ./trip { Trip }

pub fn headline(trip: Trip) -> Str {
  match trip.stars() {
    0 => "The plane left without her"
    1 => "Aboard, at a price"
    2 => "She made it!"
    else => "She beat the airline!"
  }
}

// Sets what she dropped against the fee that she avoided.
pub fn reckoning(trip: Trip) -> Text {
  (fee, lost) = (trip.booking.fee(), trip.outfit.lost_value())
  if trip.outcome != :boarded {
    meters = ((trip.terminal.finish() - trip.body.position.x) / 100.0).ceil()
    return "The gate closed when she was {max(meters, 1.0)} m away. At least she didn't pay the ${fee}."
  }

  balance = if lost < fee {
    "She's ${fee - lost} ahead."
  } else if lost == fee {
    "She broke even."
  } else {
    "The fee would have been ${lost - fee} cheaper."
  }

  "She dodged a ${fee} fee, and left ${lost.with_commas()} of clothes in the terminal. {balance}"
}

pub fn hint(trip: Trip) -> Str {
  if trip.outcome == :boarded {
    "For three stars, put cheaper and bulkier things on the outside."
  } else {
    "Put the fabrics in the order that the route needs them, and peel as she gets there."
  }
}

pub fn place_of(drop: Drop, terminal: Terminal) -> Text { terminal.stretch_at(F64(drop.at)).name }
