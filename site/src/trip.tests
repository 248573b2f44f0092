// Only this file may write a trip's fields, so the tests in trips/ set theirs up with its helpers.
import ./body { Footing }
import ./flights { Flight }
import ./vector { Vector }

pub const run = Controls { steer: 1.0 }

pub fn hold(edit trip: Trip, controls: Controls, seconds: Int) {
  for _ in 0..seconds * 20 { _ = trip.advance(0.05, controls) }
}

pub fn place(edit trip: Trip, position: Vector, velocity: Vector = Vector {}) {
  trip.body.position = position
  trip.body.velocity = velocity
}

// Stands her on the floor, at rest.
pub fn stand_at(edit trip: Trip, x: F64) {
  trip.body = Body { position: point(x, trip.terminal.floor_at(x, trip.clock) - trip.radius()) }
  _ = trip.advance(0.01, Controls {})
}

pub fn add_heat(edit trip: Trip, percent: F64) { trip.heat.add(percent) }

pub fn set_clock(edit trip: Trip, seconds: F64) { trip.clock = seconds }

pub fn put_aboard(edit trip: Trip) { trip.outcome = :boarded }

// Makes a trip that's partway out of generated numbers.
pub fn somewhere(flight: Flight, outer: [Garment], peels: u8, stretch: u8, clock: u8) -> Trip {
  var trip = Trip(:single(flight), Packing(outer))
  for _ in 0..peels % 31 { _ = trip.peel() }
  trip.clock = F64(clock) / 16.0  // The elevator could be anywhere.

  // She starts anywhere before the first doorway that would stop her.
  reachable = trip.terminal.doorways()
      .first_where(doorway => doorway.opening < trip.outfit.width())?.foot.x
    else trip.terminal.finish()
  starts = trip.terminal.stretches.filter(it => it.start.x < reachable)
  trip.body.position = starts[Int(stretch) % starts.size].start + point(130.0, -200.0)
  trip
}

test "standing still doesn't heat her, and the gate closes on time" {
  (flight, seconds) = each((Flight.lisbon, 60), (Flight.reykjavik, 70), (Flight.singapore, 85))
  var trip = Trip(:single(flight), Packing([]))
  hold(edit trip, Controls {}, seconds - 1)
  expect trip.outcome == :underway and trip.heat.level == 0.0
  hold(edit trip, Controls {}, 2)
  expect trip.outcome == :missed and trip.stars() == 0
  expect trip.peel() is none
}

test "a garment is listed where she was, and she stays on the floor" {
  var trip = Trip(:single(:lisbon), Packing([:duvet]))
  hold(edit trip, Controls {}, 1)
  expect trip.peel() == some(:duvet)
  expect trip.outfit.dropped == [Drop { garment: :duvet, at: 700 }]
  expect trip.body.position == point(700.0, -122.0)
}

test "a garment that's peeled on a slope is listed where she was before she shrank" {
  var trip = Trip(:single(:singapore), Packing([:duvet, :sweater]))
  trip.body.position = point(6400.9, -500.0)
  trip.body.footing = Footing { normal: point(-0.6, -0.8), belt: 0.0 }
  _ = trip.peel()
  expect trip.outfit.dropped == [Drop { garment: :duvet, at: 6400 }]
  expect (trip.body.position - point(6405.7, -493.6)).length() < 0.001
}
