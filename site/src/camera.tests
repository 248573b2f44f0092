import random

import ./body { Controls }
import ./coach { tip_for }
import ./flights { Flight }
import ./garments { Garment }
import ./packing { Packing }

// Plays a shuffled order with erratic steering, and calls `look` after each frame.
fn play(flight: Flight, seed: Int, seconds: F64, look: fn(Trip, Camera)) {
  var rng = random.new(u64(seed)), layers = Garment.all.map(garment => garment)
  rng.shuffle(edit layers)
  var trip = Trip(:single(flight), Packing(layers)), controls = Controls {}
  if seed % 3 == 0 {
    for _ in 0..rng.below(31) { _ = trip.peel() }
  }

  var camera = Camera(trip)
  while trip.outcome == :underway {
    if rng.float() < seconds {
      controls = Controls {
        steer: if rng.below(7) == 0 { -1.0 } else { 1.0 },
        hop: rng.below(2) == 0,
      }
    }

    if tip_for(trip, false).says_peel and rng.float() < 4.0 * seconds { _ = trip.peel() }
    _ = trip.advance(seconds, controls)
    camera.follow(trip, seconds)
    look(trip, camera)
  }
}

test "however she's steered, she and the floor are in the picture with room to spare" {
  set_time_limit(120s)
  (flight, seed) = (each(Flight.all), each(0..12))
  play(flight, seed, if seed % 2 == 0 { 0.02 } else { 0.1 }, (trip, camera) => {
    (at, radius) = (trip.body.position, trip.radius())
    expect camera.upper.y < at.y - radius - 70.0
    expect camera.lower.y > trip.terminal.floor_at(at.x, trip.clock) + 20.0
    expect at.y + radius - camera.upper.y < essential_height

    // The picture runs from 4 m behind the camera to 8 m ahead of it.
    expect camera.x - 400.0 < at.x - radius - 64.0 and at.x + radius + 64.0 < camera.x + 800.0
  })
}

test "however she's steered, the picture neither jumps nor jerks" {
  set_time_limit(120s)
  (flight, seed) = (each(Flight.all), each(12..18))
  var last: Vector? = none, last_move = Vector {}
  play(flight, seed, 1.0 / 60.0, (_, camera) => {
    borders = point(camera.upper.y, camera.lower.y)
    move = borders - (last else borders)

    // A border is fastest when she backs off the elevator's 8 m drop, at 34 cm in a frame.
    expect move.x.abs() < 35.0 and move.y.abs() < 35.0
    expect (move.x - last_move.x).abs() < 10.0 and (move.y - last_move.y).abs() < 10.0
    last = borders
    last_move = move
  })
}

test "at rest, the picture is just tall enough for her, and stays still" {
  trip = Trip(:single(:lisbon), Packing([]))
  var camera = Camera(trip)
  camera.follow(trip, 0.1)
  expect (camera.upper.y, camera.lower.y) == (-260.0 - 64.0 - 110.0, 100.0)
}
