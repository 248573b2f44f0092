// A player for the tests, which shows that the flights can be caught.
import ./body { Controls }
import ./booking { Booking }
import ./coach { tip_for }
import ./flights { Flight }
import ./garments { Garment }
import ./packing { Packing }
import ./trip { Trip }

// She has lost all the rest at earlier airports.
pub fn wearing_only(worn: [Garment]) -> Packing {
  Packing.after_losing(
    Garment.all.filter(garment => not worn.has(garment)),
    Packing(worn).layers.filter(garment => worn.has(garment)),
  )
}

// It peels for a doorway, and for a stretch whose fabric is among the next few layers.
pub fn wants_to_peel(trip: Trip) -> Bool {
  if trip.doorway_in_the_way() is not none { return true }
  stretch = trip.terminal.stretch_at(trip.body.position.x)
  fabric = stretch.kind.suits else return false
  depth = trip.outfit.worn.find_where(garment => garment.fabric == fabric) else return false
  1 <= depth <= 3 and trip.body.position.x - stretch.start.x < 400.0
}

pub fn wants_to_hop(trip: Trip) -> Bool {
  kind = trip.terminal.stretch_at(trip.body.position.x).kind
  kind == :luggage and not trip.outfit.handling().clings()
}

pub fn fly(flight: Flight, packing: Packing, peels: fn(Trip) -> Bool) -> Trip {
  var run = Trip(:single(flight), packing)
  while run.outcome == :underway {
    if peels(run) { _ = run.peel() }
    _ = run.advance(0.05, Controls { steer: 1.0, hop: wants_to_hop(run) })
  }

  run
}

// Holds Run, holds Hop just while the tip says "Hold Hop", and peels whenever Peel is lit.
pub fn obey(booking: Booking, packing: Packing, frame: F64 = 0.05) -> Trip {
  var run = Trip(booking, packing), hop = false
  while run.outcome == :underway {
    tip = tip_for(run, hop)
    hop = tip.text.starts_with("Hold Hop")
    if tip.says_peel { _ = run.peel() }
    _ = run.advance(frame, Controls { steer: 1.0, hop })
  }

  run
}
