// She stays out of floors and walls.
import ../body { Controls }
import ../packing { Packing }
import ../trip { Trip, place, run, set_clock }
import ../vector { point }

// From her center to the nearest floor, wall or corner, as they're drawn.
fn clearance(trip: Trip) -> F64 {
  center = trip.body.position
  var least = 1000.0
  for stretch in trip.terminal.stretches {
    if center.x < stretch.start.x - 200.0 or center.x > stretch.end().x + 200.0 { continue }
    points = stretch.outline(trip.clock)
    for i in 1..points.size {
      (offset, span) = (center - points[i - 1], points[i] - points[i - 1])
      least = min(least, offset.length())
      if 0.0 < offset.along(span) < span.along(span) {
        least = min(least, offset.along(span.turned_clockwise()).abs() / span.length())
      }
    }
  }

  least
}

pub fn expect_in_bounds(trip: Trip) {
  position = trip.body.position
  expect 0.0 <= position.x < trip.terminal.finish() + 100.0
  expect position.y + trip.radius() <= trip.terminal.floor_at(position.x, trip.clock) + 0.1
  expect clearance(trip) >= trip.radius() - 0.1
  expect trip.terminal.doorways()
    .all(doorway => position.x < doorway.foot.x or trip.outfit.width() <= doorway.opening)
  expect 0.0 <= trip.heat.level <= 100.0
}

test "a rising elevator carries her on its floor, and not a step behind it" {
  var trip = Trip(:single(:reykjavik), Packing([]))
  place(edit trip, point(2300.0, -130.0))
  for _ in 0..50 {
    _ = trip.advance(0.1, Controls {})
    expect (trip.body.position.y + 130.0).is_near(trip.terminal.floor_at(2300.0, trip.clock), 0.001)
  }

  expect trip.body.position.y < -700.0
}

test "wool that rounds the elevator's corner isn't pulled into the floor" {
  set_time_limit(120s)
  for tenth in 0..140 {
    var trip = Trip(:single(:reykjavik), Packing([:sweater]))
    set_clock(edit trip, F64(tenth) / 10.0)
    place(edit trip, point(1900.0, -130.0))
    for _ in 0..80 {
      _ = trip.advance(0.01, run)
      expect trip.body.position.y <= -129.99
    }
  }
}
