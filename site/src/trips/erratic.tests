// Runs under generated steering, peeling and putting on.
import random

import ../autopilot { wants_to_hop, wants_to_peel, wearing_only }
import ../body { Controls }
import ../booking { Connection }
import ../flights { Flight }
import ../garments { Garment }
import ../outfit { Drop }
import ../packing { Packing }
import ../trip { Trip, place, somewhere }
import ../vector { point }
import ./bounds { expect_in_bounds }
import ./put_on { expect_refusal }

data Move { is_backward: Bool, hop: Bool, peel: Bool, put_on: Bool, frame_ms: u8 }

// Plays eight uneven frames, mostly toward the gate, and checks her bounds after each.
fn lurch(edit trip: Trip, edit rng: random.Rng) {
  controls = Controls {
    steer: if rng.below(10) == 0 { -1.0 } else { 1.0 },
    hop: wants_to_hop(trip) or rng.below(6) == 0,
  }

  for _ in 0..8 {
    _ = trip.advance(F64(rng.below(101)) / 1000.0, controls)
    expect_in_bounds(trip)
  }
}

// The README's rule for Put on, if she's `width` wide and `last` is the last thing that she
// dropped.
fn is_free_to_take(trip: Trip, last: Drop, width: Int) -> Bool {
  center = trip.body.position
  across = F64(last.at) - center.x
  down = trip.terminal.floor_at(F64(last.at), trip.clock) - (center.y + F64(width) / 2.0)
  passed = trip.terminal.doorways().filter(doorway => doorway.foot.x <= center.x)
  across * across + down * down <= 90_000.0
    and not trip.heat.is_wilted
    and not passed.any(doorway => doorway.opening < width + last.garment.bulk)
}

test "however she's steered, she stays out of floors and walls, and behind any doorway that's too narrow" (
  flight: Flight,
  outer: List<Garment>,
  peels: u8,
  stretch: u8,
  clock: u8,
  moves: List<Move>,
) {
  set_time_limit(120s)
  var trip = somewhere(flight, outer, peels, stretch, clock)
  for move in moves {
    if move.put_on and trip.put_on() is not none { expect_in_bounds(trip) }
    if move.peel { _ = trip.peel() }
    for _ in 0..20 {
      _ = trip.advance(F64(move.frame_ms % 101) / 1000.0, Controls {
        steer: if move.is_backward { -0.5 } else { 1.0 },
        hop: move.hop,
      })

      expect_in_bounds(trip)
    }
  }
}

test "a whole erratic run agrees with a plain list of what she wore and dropped" (
  flight: Flight,
  seed: u32,
) {
  set_time_limit(120s)
  var rng = random.new(seed), worn: List<Garment> = copy Garment.all, dropped = List<Drop>()
  rng.shuffle(edit worn)
  var trip = Trip(:single(flight), Packing(worn)), width = 260, lost = 0
  while trip.outcome == :underway {
    if rng.below(if wants_to_peel(trip) { 2 } else { 12 }) == 0 and not worn.is_empty() {
      garment = worn.remove(0)
      dropped.push(Drop {
        garment,
        at: trip.body.position.x.floor().to_int() else panic("she's nowhere"),
      })

      width -= garment.bulk
      lost += garment.price
      expect trip.peel() == garment
    }

    if rng.below(4) == 0 {
      if dropped.last() is some(last) and is_free_to_take(trip, last, width) {
        garment = last.garment
        worn.insert(0, garment)
        _ = dropped.pop()
        width += garment.bulk
        lost -= garment.price
        heat = min(trip.heat.level + F64(5 + 2 * garment.warmth), 100.0)
        expect trip.put_on() == garment and trip.heat.level == heat
        expect_in_bounds(trip)
      } else {
        expect_refusal(trip)
      }
    }

    lurch(edit trip, edit rng)
    expect trip.outfit.worn == worn and trip.outfit.dropped == dropped
    expect trip.radius() * 2.0 == F64(width) and trip.outfit.lost_value() == lost
  }

  expect (trip.stars() > 0) == (trip.clock < F64(flight.seconds))
}

test "on a tour's routes too, an erratic run keeps out of floors, walls and narrow doorways" (
  connection: Connection,
  worn: List<Garment>,
  seed: u32,
) {
  set_time_limit(120s)
  var rng = random.new(seed), trip = Trip(:connecting(connection), wearing_only(worn))
  while trip.outcome == :underway {
    if wants_to_peel(trip) and rng.below(8) == 0 { _ = trip.peel() }
    if rng.below(16) == 0 and trip.put_on() is not none { expect_in_bounds(trip) }
    lurch(edit trip, edit rng)
  }
}

test "the order of the layers that never come outermost makes no difference to a run" (
  flight: Flight,
  outer: List<Garment>,
  stretch: u8,
  moves: List<Move>,
) {
  set_time_limit(120s)
  layers = Packing(outer).layers
  var one = Trip(:single(flight), Packing(layers))
  var other = Trip(:single(flight), Packing(layers[..4] + layers[4..].reversed()))
  start = one.terminal.stretches[stretch % 3].start + point(130.0, -400.0)
  place(edit one, start)
  place(edit other, start)
  for move in moves {
    if move.peel and one.outfit.dropped.size < 3 { expect one.peel() == other.peel() }
    if move.put_on { expect one.put_on() == other.put_on() }
    controls = Controls { steer: if move.is_backward { -1.0 } else { 1.0 }, hop: move.hop }
    expect one.advance(0.5, controls) == other.advance(0.5, controls)
    expect one.body == other.body and one.heat == other.heat
  }
}
