// Players for the tests of the rules, who show that the flights can be caught.
import ./body { Controls }
import ./booking { Booking }
import ./coach { tip_for }
import ./garments { Garment }
import ./packing { Packing }
import ./trip { Trip }

// She has lost all the rest at earlier airports.
pub fn wearing_only(worn: [Garment]) -> Packing {
  Packing.after_losing(
    Garment.all.filter(garment => not worn.has(garment)),
    Packing(worn).layers.filter(garment => worn.has(garment)),
  )
}

// It peels for a doorway, and for a stretch whose fabric is among the next few layers.
pub fn wants_to_peel(trip: Trip) -> Bool {
  if trip.doorway_in_the_way() is not none { return true }
  stretch = trip.terminal.stretch_at(trip.body.position.x)
  fabric = stretch.kind.suits else return false
  depth = trip.outfit.worn.find_where(garment => garment.fabric == fabric) else return false
  1 <= depth <= 3 and trip.body.position.x - stretch.start.x < 400.0
}

pub fn wants_to_hop(trip: Trip) -> Bool {
  kind = trip.terminal.stretch_at(trip.body.position.x).kind
  kind == :luggage and not trip.outfit.handling().clings()
}

pub type Peeling =
  | for_the_route  // Whenever `wants_to_peel`, so it doesn't depend on the tips.
  | when_told      // Whenever Peel is lit.
  | everything     // All that she arrived in, before she takes a step.

pub type Hopping =
  | over_luggage  // Whenever `wants_to_hop`, so it doesn't depend on the tips.
  | while_told    // Just while the tip says "Hold Hop", so Hop is never held into the next stretch.
  | until_told    // From "Hold Hop" until "Let go of Hop", so Hop is still held at the next climb.

// Every player holds Run all the way.
pub data Player { peeling: Peeling, hopping: Hopping, holds_hop: Bool = false }

pub const pilot = Player { peeling: :for_the_route, hopping: :over_luggage }
pub const tip_follower = Player { peeling: :when_told, hopping: :while_told }
pub const streaker = Player { peeling: :everything, hopping: :over_luggage }

pub fn Player.play_frame(edit self, edit trip: Trip, frame: F64 = 0.05) {
  tip = tip_for(trip, @holds_hop)
  peels = match @peeling {
    :for_the_route => if wants_to_peel(trip) { 1 } else { 0 }
    :when_told => if tip.says_peel { 1 } else { 0 }
    :everything => trip.outfit.worn.size
  }

  for _ in 0..peels { _ = trip.peel() }

  says_hop = tip.text.starts_with("Hold Hop")
  @holds_hop = match @hopping {
    :over_luggage => wants_to_hop(trip)
    :while_told => says_hop
    :until_told => says_hop or (@holds_hop and not tip.text.starts_with("Let go of Hop"))
  }

  _ = trip.advance(frame, Controls { steer: 1.0, hop: @holds_hop })
}

// Plays a whole run, in frames of `frame` seconds.
pub fn Player.fly(take self, booking: Booking, packing: Packing, frame: F64 = 0.05) -> Trip {
  var trip = Trip(booking, packing)
  while trip.outcome == :underway { @play_frame(edit trip, frame: frame) }
  trip
}
