// When she can put a garment back on, and what it does to her.
import ../body { Controls }
import ../flights { Flight }
import ../garments { Garment }
import ../packing { Packing }
import ../trip { Trip, add_heat, hold, place, run, stand_at, start_x }
import ../vector { point }
import ./bounds { expect_in_bounds }

fn to_lisbon() -> Trip { Trip(:single(:lisbon), Flight.lisbon.suggested()) }

// Lisbon's scanner is 250 cm high, at 99 m. She drops `outer` a meter before it.
fn at_the_scanner(outer: [Garment]) -> Trip {
  var trip = Trip(:single(:lisbon), Packing(outer))
  stand_at(edit trip, 9800.0)
  for _ in outer { _ = trip.peel() }
  trip
}

pub fn expect_refusal(trip: Trip) {
  var pressed = copy trip
  expect not trip.can_put_on() and pressed.put_on() is none and pressed == trip
}

test "she can reach a garment 3 m ahead or behind, and no further" {
  (x, is_near) = each((399.0, false), (400.0, true), (1000.0, true), (1001.0, false))
  var trip = to_lisbon()
  expect_refusal(trip)
  _ = trip.peel()
  stand_at(edit trip, x)
  if is_near {
    expect trip.put_on() == some(:raincoat) and trip.body.position == point(x, -130.0)
  } else {
    expect_refusal(trip)
  }
}

test "her reach is a straight line from her feet" {
  // 180, 240 and 300 are the sides of a right triangle.
  (height, is_near) = each((239.0, true), (241.0, false))
  var trip = to_lisbon()
  _ = trip.peel()
  place(edit trip, point(880.0, -height - 127.5))
  expect trip.can_put_on() == is_near
}

test "she can take just the last garment that she dropped, even if she's standing on another" {
  var trip = to_lisbon()
  _ = trip.peel()
  stand_at(edit trip, 1200.0)
  _ = trip.peel()
  stand_at(edit trip, 700.0)
  expect_refusal(trip)

  stand_at(edit trip, 1200.0)
  expect trip.put_on() == some(:sweater)
  expect_refusal(trip)
  stand_at(edit trip, 700.0)
  expect trip.put_on() == some(:raincoat)
}

test "the elevator lifts her away from a garment before it, and carries one that's on it" {
  (dropped_at, is_carried) = each((2090.0, false), (2110.0, true))
  var trip = Trip(:single(:reykjavik), Flight.reykjavik.suggested())
  stand_at(edit trip, dropped_at)
  _ = trip.peel()
  stand_at(edit trip, 2250.0)
  expect trip.can_put_on()

  hold(edit trip, Controls {}, 7)
  expect (trip.body.position + point(0.0, trip.radius()) - point(2250.0, -800.0)).length() < 0.01
  expect trip.can_put_on() == is_carried
}

test "the padded jacket heats her by 23%, up to 100%, where she wilts" {
  (before, after) = each((0.0, 23.0), (50.0, 73.0), (76.0, 99.0), (77.0, 100.0), (80.0, 100.0))
  var trip = Trip(:single(:lisbon), Packing([:puffer]))
  _ = trip.peel()
  add_heat(edit trip, before)
  expect trip.put_on() == some(:puffer)
  expect trip.heat.level == after and trip.heat.is_wilted == (after == 100.0)
}

test "any garment heats her by all that peeling it cooled her" {
  var trip = Trip(:single(:lisbon), Packing([each(Garment.all)]))
  add_heat(edit trip, 50.0)
  expect trip.peel() == trip.put_on() and trip.heat.level == 50.0
}

test "Peel and Put on in turn keep her going at full heat, for nothing" {
  var trip = Trip(:single(:lisbon), Packing([:duvet, :sweater]))
  add_heat(edit trip, 100.0)
  for _ in 0..5 {
    x = trip.body.position.x
    _ = trip.peel()
    _ = trip.advance(0.25, run)
    expect trip.put_on() == some(:duvet) and trip.heat.level == 100.0 and trip.body.position.x > x
  }

  expect trip.body.position.x > start_x + 400.0 and trip.outfit.lost_value() == 0
}

test "she can't put anything on from when she wilts until she recovers" {
  var trip = Trip(:single(:lisbon), Packing([:puffer]))
  _ = trip.peel()
  add_heat(edit trip, 100.0)
  while trip.heat.level > 60.0 {
    expect_refusal(trip)
    _ = trip.advance(0.1, Controls {})
  }

  expect trip.put_on() == some(:puffer)
}

test "she can't put anything on once the gate has closed" {
  var trip = to_lisbon()
  _ = trip.peel()
  hold(edit trip, Controls {}, 61)
  expect_refusal(trip)
}

test "a garment that goes on against a wall pushes her clear of it" {
  var trip = Trip(:single(:singapore), Packing([:duvet, :tee]))
  stand_at(edit trip, 1800.0)
  _ = trip.peel()
  hold(edit trip, run, 1)

  // The first heap of luggage is at 20 m, and is 120 cm high.
  expect trip.body.position.x.is_near(1878.0, 0.1) and trip.put_on() == some(:duvet)
  expect trip.body.position.x < 1871.0
  expect_in_bounds(trip)
}

test "in or past a doorway, she can't put on what would make her too wide for it" {
  var trip = at_the_scanner([:duvet])
  stand_at(edit trip, each(9900.0, 9950.0, 10_090.0))
  expect_refusal(trip)

  stand_at(edit trip, 9700.0)
  expect trip.put_on() == some(:duvet)
}

test "in or past a doorway, she can put on whatever still lets her fit it, even exactly" {
  x = each(9900.0, 9950.0, 10_090.0)
  var trip = at_the_scanner([:ski_pants, :duvet])
  stand_at(edit trip, x)
  expect trip.put_on() == some(:duvet) and trip.outfit.width() == 250
  expect trip.body.position == point(x, -450.0 - 125.0)
  expect_refusal(trip)
}

test "just short of a doorway she can put on anything, and it nudges her back and stops her" {
  var trip = at_the_scanner([:duvet])
  stand_at(edit trip, 9899.0)
  expect trip.put_on() == some(:duvet) and trip.body.position == point(9850.0, -450.0 - 130.0)
  hold(edit trip, run, 1)
  expect trip.body.position.x <= 9850.0
}
