// One tap on Hop is one hop.
import ../body { Controls }
import ../flights { Flight }
import ../garments { Garment }
import ../input { Input }
import ../packing { Packing }
import ../trip { Trip, hold, place, run, somewhere }
import ../vector { point }

// The hops that come of one tap on Hop, while Run is held.
fn hops_from_a_tap(edit trip: Trip, frame: F64) -> Int {
  var input = Input(), hops = 0
  _ = input.press(:key("ArrowRight"), :forward)
  _ = input.press(:key("Space"), :hop)
  input.release(:key("Space"))
  until = trip.clock + 0.3
  while trip.clock < until {
    if trip.advance(frame, input.use_for(frame)).hopped { hops += 1 }
  }

  hops
}

test "frames that take no time don't pile up hops" {
  var trip = Trip(:single(:singapore), Packing([]))
  for _ in 0..30 { _ = trip.peel() }

  // She's on the escalator, where each hop also throws her back.
  place(edit trip, point(5780.0, -120.0))
  for tick in 0..50 {
    _ = trip.advance(0.01, run)
    var stalled = copy trip
    for _ in 0..20 { _ = stalled.advance(0.0, Controls { steer: 1.0, hop: true }) }
    expect stalled.body.velocity == trip.body.velocity and stalled.heat == trip.heat
    expect tick < 40 or trip.body.footing?.belt == -170.0
  }
}

test "one tap just before a wall is one hop, and doesn't throw wool back off it" {
  var trip = Trip(:single(:reykjavik), Packing([:sweater]))
  place(edit trip, point(2300.0, -130.0))
  hold(edit trip, Controls {}, 1)
  while trip.body.position.x < 2350.0 { _ = trip.advance(0.01, run) }

  // The shaft's wall stops her center at 2,370.
  expect hops_from_a_tap(edit trip, 0.016) == 1
  expect trip.body.position.x == 2370.0
}

test "one tap is never two hops, wherever she is and at any frame rate" (
  flight: Flight,
  outer: Garment,
  stretch: u8,
  clock: u8,
  frame_ms: u8,
) {
  set_time_limit(120s)
  var trip = somewhere(flight, [outer], 0, stretch, clock)
  for _ in 0..12 {
    var tapped = copy trip
    expect hops_from_a_tap(edit tapped, F64(frame_ms % 97 + 4) / 1000.0) <= 1
    _ = trip.advance(0.15, run)
  }
}
