import random

import ./autopilot { pilot, streaker, wants_to_hop, wants_to_peel, wearing_only }
import ./body { Footing }
import ./input { Input }
import ./booking { Connection }
import ./flights { Flight }

const run = Controls { steer: 1.0 }

fn hold(edit trip: Trip, controls: Controls, seconds: Int) {
  for _ in 0..seconds * 20 { _ = trip.advance(0.05, controls) }
}

test "running heats her until she wilts, and then she can't run" {
  var trip = Trip(:single(:lisbon), Packing([:sweater]))
  hold(edit trip, run, 14)
  expect 90.0 < trip.heat.level < 100.0
  hold(edit trip, run, 2)
  expect trip.heat.is_wilted
  expect not trip.advance(0.05, Controls { hop: true }).hopped
}

test "cotton on the outside about halves the heat of a run" {
  var cotton = Trip(:single(:lisbon), Packing([:tee]))
  var wool = Trip(:single(:lisbon), Packing([:sweater]))
  hold(edit cotton, run, 1)
  hold(edit wool, run, 1)
  expect 0.5 < cotton.heat.level / wool.heat.level < 0.55
}

// She has a warmth of 129, which is 109 after two peels.
fn rested_after(peels: Int) -> Trip {
  var trip = Trip(:single(:lisbon), Packing([:duvet, :parka]))
  for _ in 0..peels { _ = trip.peel() }
  hold(edit trip, Controls {}, 1)
  trip
}

test "a second's run heats her by more the more she has on" {
  (peels, heat) = each((0, 6.692), (2, 5.732), (30, 0.5))
  var trip = rested_after(peels)
  hold(edit trip, run, 1)
  expect trip.heat.level.is_near(heat, 0.001)
}

fn heat_of_a_hop(peels: Int) -> F64 {
  var trip = rested_after(peels)
  expect trip.advance(0.01, Controls { hop: true }).hopped
  trip.heat.level
}

test "a hop heats her, and by more the more she has on" {
  // The air takes 0.01 off in that hundredth of a second.
  expect heat_of_a_hop(0).is_near(5.505, 0.001)
  expect heat_of_a_hop(2).is_near(4.805, 0.001)
  expect heat_of_a_hop(30).is_near(0.99, 0.001)
}

test "hopping on the spot is enough to wilt her, and a rest gets her going again at 60%" {
  var trip = Trip(:single(:lisbon), Packing([:sweater]))
  while not trip.heat.is_wilted and trip.outcome == :underway {
    _ = trip.advance(0.01, Controls { hop: true })
  }

  expect trip.heat.level == 100.0 and trip.clock < 20.0

  while trip.heat.level > 60.0 {
    expect not trip.advance(0.01, Controls { steer: 1.0, hop: true }).hopped
    expect trip.body.position.x == start_x
  }

  hold(edit trip, run, 1)
  expect trip.body.position.x > start_x + 100.0
}

test "a skirt that wilts at the top of the stairs is ready again as soon as after any rest" {
  var trip = Trip(:single(:reykjavik), Packing([:skirt]))
  trip.body.position = trip.terminal.stretches[2].start + point(300.0, -130.0)
  trip.heat.add(97.0)
  hold(edit trip, run, 3)

  // She has drifted into the rising air, which holds her off the floor.
  expect trip.heat.is_wilted and trip.body.footing is none
  hold(edit trip, run, 2)
  expect not trip.heat.is_wilted
}

test "wherever she wilts, and in any fabric, the wait is under five seconds" {
  set_time_limit(120s)
  outer = each(Garment.raincoat, Garment.sweater, Garment.duvet, Garment.skirt, Garment.tee)

  // She wears it alone, to fit every doorway. This flight has every kind of stretch.
  var dressed = Trip(:single(:reykjavik), Packing(Garment.all.filter(garment => garment != outer)))
  for _ in 0..29 { _ = dressed.peel() }
  for x in 200..24000 by 500 {
    var trip = copy dressed
    trip.body.position = point(F64(x), trip.terminal.floor_at(F64(x), 0.0) - 400.0)
    trip.heat.add(100.0)
    while trip.heat.is_wilted and trip.clock < 5.0 { _ = trip.advance(0.1, run) }
    expect trip.clock < 5.0
  }
}

test "a peel cools her by that garment's warmth, and lets her run at once" {
  var trip = Trip(:single(:lisbon), Packing([:tweed, :tee]))
  trip.heat.add(100.0)
  _ = trip.peel()
  expect trip.heat.level == 79.0
  hold(edit trip, run, 1)
  expect trip.body.position.x > start_x + 100.0
}

test "standing on the walkway carries her, and cools her twice as fast as a rest elsewhere" {
  // The walkway is past security, so she has to be narrow enough to have got there.
  var trip = Trip(:single(:reykjavik), Packing([:duvet, :parka, :sweater]))
  for _ in 0..2 { _ = trip.peel() }
  start = trip.terminal.stretches[5].start + point(400.0, -trip.radius())
  trip.body.position = start
  trip.heat.add(90.0)
  hold(edit trip, Controls {}, 2)
  expect trip.heat.level.is_near(54.0, 0.1) and trip.body.position.x > start.x + 450.0
}

test "standing still doesn't heat her, and the gate closes on time" {
  (flight, seconds) = each((Flight.lisbon, 60), (Flight.reykjavik, 70), (Flight.singapore, 85))
  var trip = Trip(:single(flight), Packing([]))
  hold(edit trip, Controls {}, seconds - 1)
  expect trip.outcome == :underway and trip.heat.level == 0.0
  hold(edit trip, Controls {}, 2)
  expect trip.outcome == :missed and trip.stars() == 0
  expect trip.peel() is none
}

test "a garment is listed where she was, and she stays on the floor" {
  var trip = Trip(:single(:lisbon), Packing([:duvet]))
  hold(edit trip, Controls {}, 1)
  expect trip.peel() == some(:duvet)
  expect trip.outfit.dropped == [Drop { garment: :duvet, at: 700 }]
  expect trip.body.position == point(700.0, -122.0)
}

test "a garment that's peeled on a slope is listed where she was before she shrank" {
  var trip = Trip(:single(:singapore), Packing([:duvet, :sweater]))
  trip.body.position = point(6400.9, -500.0)
  trip.body.footing = Footing { normal: point(-0.6, -0.8), belt: 0.0 }
  _ = trip.peel()
  expect trip.outfit.dropped == [Drop { garment: :duvet, at: 6400 }]
  expect (trip.body.position - point(6405.7, -493.6)).length() < 0.001
}

fn to_lisbon() -> Trip { Trip(:single(:lisbon), Flight.lisbon.suggested()) }

// Stands her on the floor, at rest.
fn stand_at(edit trip: Trip, x: F64) {
  trip.body = Body { position: point(x, trip.terminal.floor_at(x, trip.clock) - trip.radius()) }
  _ = trip.advance(0.01, Controls {})
}

fn expect_refusal(trip: Trip) {
  var pressed = copy trip
  expect not trip.can_put_on() and pressed.put_on() is none and pressed == trip
}

test "she can reach a garment 3 m ahead or behind, and no further" {
  (x, is_near) = each((399.0, false), (400.0, true), (1000.0, true), (1001.0, false))
  var trip = to_lisbon()
  expect_refusal(trip)
  _ = trip.peel()
  stand_at(edit trip, x)
  if is_near {
    expect trip.put_on() == some(:raincoat) and trip.body.position == point(x, -130.0)
  } else {
    expect_refusal(trip)
  }
}

test "her reach is a straight line from her feet" {
  // 180, 240 and 300 are the sides of a right triangle.
  (height, is_near) = each((239.0, true), (241.0, false))
  var trip = to_lisbon()
  _ = trip.peel()
  trip.body.position = point(880.0, -height - 127.5)
  expect trip.can_put_on() == is_near
}

test "she can take just the last garment that she dropped, even if she's standing on another" {
  var trip = to_lisbon()
  _ = trip.peel()
  stand_at(edit trip, 1200.0)
  _ = trip.peel()
  stand_at(edit trip, 700.0)
  expect_refusal(trip)

  stand_at(edit trip, 1200.0)
  expect trip.put_on() == some(:sweater)
  expect_refusal(trip)
  stand_at(edit trip, 700.0)
  expect trip.put_on() == some(:raincoat)
}

test "the elevator lifts her away from a garment before it, and carries one that's on it" {
  (dropped_at, is_carried) = each((2090.0, false), (2110.0, true))
  var trip = Trip(:single(:reykjavik), Flight.reykjavik.suggested())
  stand_at(edit trip, dropped_at)
  _ = trip.peel()
  stand_at(edit trip, 2250.0)
  expect trip.can_put_on()

  hold(edit trip, Controls {}, 7)
  expect (trip.body.position + point(0.0, trip.radius()) - point(2250.0, -800.0)).length() < 0.01
  expect trip.can_put_on() == is_carried
}

test "the padded jacket heats her by 23%, up to 100%, where she wilts" {
  (before, after) = each((0.0, 23.0), (50.0, 73.0), (76.0, 99.0), (77.0, 100.0), (80.0, 100.0))
  var trip = Trip(:single(:lisbon), Packing([:puffer]))
  _ = trip.peel()
  trip.heat.add(before)
  expect trip.put_on() == some(:puffer)
  expect trip.heat.level == after and trip.heat.is_wilted == (after == 100.0)
}

test "any garment heats her by all that peeling it cooled her" {
  var trip = Trip(:single(:lisbon), Packing([each(Garment.all)]))
  trip.heat.add(50.0)
  expect trip.peel() == trip.put_on() and trip.heat.level == 50.0
}

test "Peel and Put on in turn keep her going at full heat, for nothing" {
  var trip = Trip(:single(:lisbon), Packing([:duvet, :sweater]))
  trip.heat.add(100.0)
  for _ in 0..5 {
    x = trip.body.position.x
    _ = trip.peel()
    _ = trip.advance(0.25, run)
    expect trip.put_on() == some(:duvet) and trip.heat.level == 100.0 and trip.body.position.x > x
  }

  expect trip.body.position.x > start_x + 400.0 and trip.outfit.lost_value() == 0
}

test "she can't put anything on from when she wilts until she recovers" {
  var trip = Trip(:single(:lisbon), Packing([:puffer]))
  _ = trip.peel()
  trip.heat.add(100.0)
  while trip.heat.level > 60.0 {
    expect_refusal(trip)
    _ = trip.advance(0.1, Controls {})
  }

  expect trip.put_on() == some(:puffer)
}

test "she can't put anything on once the gate has closed" {
  var trip = to_lisbon()
  _ = trip.peel()
  hold(edit trip, Controls {}, 61)
  expect_refusal(trip)
}

test "a garment that goes on against a wall pushes her clear of it" {
  var trip = Trip(:single(:singapore), Packing([:duvet, :tee]))
  stand_at(edit trip, 1800.0)
  _ = trip.peel()
  hold(edit trip, run, 1)

  // The first heap of luggage is at 20 m, and is 120 cm high.
  expect trip.body.position.x.is_near(1878.0, 0.1) and trip.put_on() == some(:duvet)
  expect trip.body.position.x < 1871.0
  expect_in_bounds(trip)
}

// Lisbon's scanner is 250 cm high, at 99 m. She drops `outer` a meter before it.
fn at_the_scanner(outer: [Garment]) -> Trip {
  var trip = Trip(:single(:lisbon), Packing(outer))
  stand_at(edit trip, 9800.0)
  for _ in outer { _ = trip.peel() }
  trip
}

test "in or past a doorway, she can't put on what would make her too wide for it" {
  var trip = at_the_scanner([:duvet])
  stand_at(edit trip, each(9900.0, 9950.0, 10_090.0))
  expect_refusal(trip)

  stand_at(edit trip, 9700.0)
  expect trip.put_on() == some(:duvet)
}

test "in or past a doorway, she can put on whatever still lets her fit it, even exactly" {
  x = each(9900.0, 9950.0, 10_090.0)
  var trip = at_the_scanner([:ski_pants, :duvet])
  stand_at(edit trip, x)
  expect trip.put_on() == some(:duvet) and trip.outfit.width() == 250
  expect trip.body.position == point(x, -450.0 - 125.0)
  expect_refusal(trip)
}

test "just short of a doorway she can put on anything, and it nudges her back and stops her" {
  var trip = at_the_scanner([:duvet])
  stand_at(edit trip, 9899.0)
  expect trip.put_on() == some(:duvet) and trip.body.position == point(9850.0, -450.0 - 130.0)
  hold(edit trip, run, 1)
  expect trip.body.position.x <= 9850.0
}

test "the suggested order catches each flight with two stars" (flight: Flight) {
  expect pilot.fly(:single(flight), flight.suggested()).stars() == 2
}

test "each flight can be caught for less than its fee" {
  lisbon = Packing([:poncho, :reindeer, :vest, :bridesmaid, :hoodie, :tutu])
  expect pilot.fly(:single(:lisbon), lisbon).stars() == 3

  reykjavik =
    Packing([:reindeer, :bridesmaid, :hoodie, :vest, :windbreaker, :scarf, :tutu, :housecoat])
  expect pilot.fly(:single(:reykjavik), reykjavik).stars() == 3

  singapore = Packing([
    :vest, :reindeer, :hoodie, :tee, :poncho, :bridesmaid, :scarf, :puffer, :windbreaker,
    :housecoat, :tutu, :duvet,
  ])
  expect pilot.fly(:single(:singapore), singapore).stars() == 3
}

test "she's never stuck for good, since her leotard crosses every stretch" (flight: Flight) {
  var trip = Trip(:single(flight), Packing([])), player = streaker
  for _ in 0..3000 {
    if trip.outcome == :boarded { break }

    // The gate is held open, since this is a slow way to go.
    if trip.clock >= 56.0 { trip.clock -= 56.0 }
    player.play_frame(edit trip)
  }

  expect trip.outcome == :boarded
}

test "frames that take no time don't pile up hops" {
  var trip = Trip(:single(:singapore), Packing([]))
  for _ in 0..30 { _ = trip.peel() }

  // She's on the escalator, where each hop also throws her back.
  trip.body.position = point(5780.0, -120.0)
  for tick in 0..50 {
    _ = trip.advance(0.01, run)
    var stalled = copy trip
    for _ in 0..20 { _ = stalled.advance(0.0, Controls { steer: 1.0, hop: true }) }
    expect stalled.body.velocity == trip.body.velocity and stalled.heat == trip.heat
    expect tick < 40 or trip.body.footing?.belt == -170.0
  }
}

// The hops that come of one tap on Hop, while Run is held.
fn hops_from_a_tap(edit trip: Trip, frame: F64) -> Int {
  var input = Input(), hops = 0
  input.press("ArrowRight", :forward)
  input.press("Space", :hop)
  input.release("Space")
  until = trip.clock + 0.3
  while trip.clock < until {
    if trip.advance(frame, input.use_for(frame)).hopped { hops += 1 }
  }

  hops
}

test "one tap just before a wall is one hop, and doesn't throw wool back off it" {
  var trip = Trip(:single(:reykjavik), Packing([:sweater]))
  trip.body.position = point(2300.0, -130.0)
  hold(edit trip, Controls {}, 1)
  while trip.body.position.x < 2350.0 { _ = trip.advance(0.01, run) }

  // The shaft's wall stops her center at 2,370.
  expect hops_from_a_tap(edit trip, 0.016) == 1
  expect trip.body.position.x == 2370.0
}

test "a rising elevator carries her on its floor, and not a step behind it" {
  var trip = Trip(:single(:reykjavik), Packing([]))
  trip.body.position = point(2300.0, -130.0)
  for _ in 0..50 {
    _ = trip.advance(0.1, Controls {})
    expect (trip.body.position.y + 130.0).is_near(trip.terminal.floor_at(2300.0, trip.clock), 0.001)
  }

  expect trip.body.position.y < -700.0
}

test "wool that rounds the elevator's corner isn't pulled into the floor" {
  set_time_limit(120s)
  for tenth in 0..140 {
    var trip = Trip(:single(:reykjavik), Packing([:sweater]))
    trip.clock = F64(tenth) / 10.0
    trip.body.position = point(1900.0, -130.0)
    for _ in 0..80 {
      _ = trip.advance(0.01, run)
      expect trip.body.position.y <= -129.99
    }
  }
}

// From her center to the nearest floor, wall or corner, as they're drawn.
fn clearance(trip: Trip) -> F64 {
  center = trip.body.position
  var least = 1000.0
  for stretch in trip.terminal.stretches {
    if center.x < stretch.start.x - 200.0 or center.x > stretch.end().x + 200.0 { continue }
    points = stretch.outline(trip.clock)
    for i in 1..points.size {
      (offset, span) = (center - points[i - 1], points[i] - points[i - 1])
      least = min(least, offset.length())
      if 0.0 < offset.along(span) < span.along(span) {
        least = min(least, offset.along(span.turned_clockwise()).abs() / span.length())
      }
    }
  }

  least
}

fn expect_in_bounds(trip: Trip) {
  position = trip.body.position
  expect 0.0 <= position.x < trip.terminal.finish() + 100.0
  expect position.y + trip.radius() <= trip.terminal.floor_at(position.x, trip.clock) + 0.1
  expect clearance(trip) >= trip.radius() - 0.1
  expect trip.terminal.doorways()
    .all(doorway => position.x < doorway.foot.x or trip.outfit.width() <= doorway.opening)
  expect 0.0 <= trip.heat.level <= 100.0
}

data Move { is_backward: Bool, hop: Bool, peel: Bool, put_on: Bool, frame_ms: u8 }

fn somewhere(flight: Flight, outer: [Garment], peels: u8, stretch: u8, clock: u8) -> Trip {
  var trip = Trip(:single(flight), Packing(outer))
  for _ in 0..peels % 31 { _ = trip.peel() }
  trip.clock = F64(clock) / 16.0  // The elevator could be anywhere.

  // She starts anywhere before the first doorway that would stop her.
  reachable = trip.terminal.doorways()
      .first_where(doorway => doorway.opening < trip.outfit.width())?.foot.x
    else trip.terminal.finish()
  starts = trip.terminal.stretches.filter(it => it.start.x < reachable)
  trip.body.position = starts[Int(stretch) % starts.size].start + point(130.0, -200.0)
  trip
}

test "however she's steered, she stays out of floors and walls, and behind any doorway that's too narrow" (
  flight: Flight,
  outer: List<Garment>,
  peels: u8,
  stretch: u8,
  clock: u8,
  moves: List<Move>,
) {
  set_time_limit(120s)
  var trip = somewhere(flight, outer, peels, stretch, clock)
  for move in moves {
    if move.put_on and trip.put_on() is not none { expect_in_bounds(trip) }
    if move.peel { _ = trip.peel() }
    for _ in 0..20 {
      _ = trip.advance(F64(move.frame_ms % 101) / 1000.0, Controls {
        steer: if move.is_backward { -0.5 } else { 1.0 },
        hop: move.hop,
      })

      expect_in_bounds(trip)
    }
  }
}

test "one tap is never two hops, wherever she is and at any frame rate" (
  flight: Flight,
  outer: Garment,
  stretch: u8,
  clock: u8,
  frame_ms: u8,
) {
  set_time_limit(120s)
  var trip = somewhere(flight, [outer], 0, stretch, clock)
  for _ in 0..12 {
    var tapped = copy trip
    expect hops_from_a_tap(edit tapped, F64(frame_ms % 97 + 4) / 1000.0) <= 1
    _ = trip.advance(0.15, run)
  }
}

// The README's rule for Put on, if she's `width` wide and `last` is the last thing that she
// dropped.
fn is_free_to_take(trip: Trip, last: Drop, width: Int) -> Bool {
  center = trip.body.position
  across = F64(last.at) - center.x
  down = trip.terminal.floor_at(F64(last.at), trip.clock) - (center.y + F64(width) / 2.0)
  passed = trip.terminal.doorways().filter(doorway => doorway.foot.x <= center.x)
  across * across + down * down <= 90_000.0
    and not trip.heat.is_wilted
    and not passed.any(doorway => doorway.opening < width + last.garment.bulk)
}

test "a whole erratic run agrees with a plain list of what she wore and dropped" (
  flight: Flight,
  seed: u32,
) {
  set_time_limit(120s)
  var rng = random.new(seed), worn: List<Garment> = copy Garment.all, dropped = List<Drop>()
  rng.shuffle(edit worn)
  var trip = Trip(:single(flight), Packing(worn)), width = 260, lost = 0
  while trip.outcome == :underway {
    if rng.below(if wants_to_peel(trip) { 2 } else { 12 }) == 0 and not worn.is_empty() {
      garment = worn.remove(0)
      dropped.push(Drop {
        garment,
        at: trip.body.position.x.floor().to_int() else panic("she's nowhere"),
      })

      width -= garment.bulk
      lost += garment.price
      expect trip.peel() == garment
    }

    if rng.below(4) == 0 {
      if dropped.last() is some(last) and is_free_to_take(trip, last, width) {
        garment = last.garment
        worn.insert(0, garment)
        _ = dropped.pop()
        width += garment.bulk
        lost -= garment.price
        heat = min(trip.heat.level + F64(5 + 2 * garment.warmth), 100.0)
        expect trip.put_on() == garment and trip.heat.level == heat
        expect_in_bounds(trip)
      } else {
        expect_refusal(trip)
      }
    }

    controls = Controls {
      steer: if rng.below(10) == 0 { -1.0 } else { 1.0 },
      hop: wants_to_hop(trip) or rng.below(6) == 0,
    }

    for _ in 0..8 {
      _ = trip.advance(F64(rng.below(101)) / 1000.0, controls)
      expect_in_bounds(trip)
    }

    expect trip.outfit.worn == worn and trip.outfit.dropped == dropped
    expect trip.radius() * 2.0 == F64(width) and trip.outfit.lost_value() == lost
  }

  expect (trip.stars() > 0) == (trip.clock < F64(flight.seconds))
}

test "on a tour's routes too, an erratic run keeps out of floors, walls and narrow doorways" (
  connection: Connection,
  worn: List<Garment>,
  seed: u32,
) {
  set_time_limit(120s)
  var rng = random.new(seed), trip = Trip(:connecting(connection), wearing_only(worn))
  while trip.outcome == :underway {
    if wants_to_peel(trip) and rng.below(8) == 0 { _ = trip.peel() }
    if rng.below(16) == 0 and trip.put_on() is not none { expect_in_bounds(trip) }
    controls = Controls {
      steer: if rng.below(10) == 0 { -1.0 } else { 1.0 },
      hop: wants_to_hop(trip) or rng.below(6) == 0,
    }

    for _ in 0..8 {
      _ = trip.advance(F64(rng.below(101)) / 1000.0, controls)
      expect_in_bounds(trip)
    }
  }
}

// She's in the check-in hall, which is level, with `outer` over `inner`.
fn dressed_in(outer: Garment, inner: Garment) -> Trip {
  Trip(:single(:lisbon), Packing([outer, inner]))
}

// One of these is always of another fabric, with more or less grip and bounce than the layer on
// top.
const extremes: List<Garment> = [:duvet, :scarf, :poncho]

test "she comes off the floor with the share of her speed that the outermost garment's bounce says" {
  for outer in Garment.all {
    for inner in extremes {
      var trip = dressed_in(outer, inner)
      trip.body.position.y -= 1.0
      trip.body.velocity.y = 1982.0  // Gravity makes this 2,000.
      _ = trip.advance(0.01, Controls {})

      // Less than 150 cm a second isn't a bounce.
      expected = if outer.bounce > 7 { 20.0 * F64(outer.bounce) } else { 0.0 }
      expect trip.body.velocity.y.is_near(-expected, 0.001)
    }
  }
}

test "she gets going and stops as the outermost garment's grip says" {
  for outer in Garment.all {
    for inner in extremes {
      var trip = dressed_in(outer, inner)
      _ = trip.advance(0.1, Controls {})
      _ = trip.advance(0.2, run)
      speed = 112.0 + 2.2 * F64(outer.grip)
      expect trip.body.velocity.x.is_near(speed, 0.001)
      _ = trip.advance(0.1, Controls {})
      expect trip.body.velocity.x.is_near(speed - 1.2 * F64(outer.grip), 0.001)
    }
  }
}

test "a hop is as high as the outermost garment's bounce says" {
  for outer in Garment.all {
    for inner in extremes {
      var trip = dressed_in(outer, inner)
      _ = trip.advance(0.1, Controls {})
      expect trip.advance(0.01, Controls { hop: true }).hopped
      expect trip.body.velocity.y.is_near(-690.0 - 0.09 * F64(outer.bounce * outer.bounce), 0.001)
    }
  }
}

test "the order of the layers that never come outermost makes no difference to a run" (
  flight: Flight,
  outer: List<Garment>,
  stretch: u8,
  moves: List<Move>,
) {
  set_time_limit(120s)
  layers = Packing(outer).layers
  var one = Trip(:single(flight), Packing(layers))
  var other = Trip(:single(flight), Packing(layers[..4] + layers[4..].reversed()))
  start = one.terminal.stretches[stretch % 3].start + point(130.0, -400.0)
  one.body.position = start
  other.body.position = start
  for move in moves {
    if move.peel and one.outfit.dropped.size < 3 { expect one.peel() == other.peel() }
    if move.put_on { expect one.put_on() == other.put_on() }
    controls = Controls { steer: if move.is_backward { -1.0 } else { 1.0 }, hop: move.hop }
    expect one.advance(0.5, controls) == other.advance(0.5, controls)
    expect one.body == other.body and one.heat == other.heat
  }
}

test "a boarding's stars go by the worth of what she dropped, right up to each line" {
  (dropped, stars) = each(
    ([Garment.overalls, :waders], 3),    // $49
    ([Garment.denim, :bridesmaid], 2),   // $50
    ([Garment.tweed, :housecoat], 2),    // $99
    ([Garment.trench, :bridesmaid], 1),  // $100
    ([Garment.gown, :cardigan], 1),
  )
  var trip = Trip(:single(:lisbon), Packing(dropped))
  for _ in dropped { _ = trip.peel() }
  expect trip.stars() == 0
  trip.outcome = :boarded
  expect trip.stars() == stars
}

test "no flight can be caught without dropping something" (flight: Flight) {
  terminal = flight.terminal()
  expect terminal.doorways()
    .all(doorway => doorway.opening < Trip(:single(flight), Packing([])).outfit.width())
  expect terminal.doorways().last()?.foot.x == terminal.finish() - 150.0
}
