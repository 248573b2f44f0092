// What heats her and cools her during a run.
import ../body { Controls }
import ../garments { Garment }
import ../packing { Packing }
import ../trip { Trip, add_heat, hold, place, run, start_x }
import ../vector { point }

// She has a warmth of 129, which is 109 after two peels.
fn rested_after(peels: Int) -> Trip {
  var trip = Trip(:single(:lisbon), Packing([:duvet, :parka]))
  for _ in 0..peels { _ = trip.peel() }
  hold(edit trip, Controls {}, 1)
  trip
}

fn heat_of_a_hop(peels: Int) -> F64 {
  var trip = rested_after(peels)
  expect trip.advance(0.01, Controls { hop: true }).hopped
  trip.heat.level
}

test "running heats her until she wilts, and then she can't run" {
  var trip = Trip(:single(:lisbon), Packing([:sweater]))
  hold(edit trip, run, 14)
  expect 90.0 < trip.heat.level < 100.0
  hold(edit trip, run, 2)
  expect trip.heat.is_wilted
  expect not trip.advance(0.05, Controls { hop: true }).hopped
}

test "cotton on the outside about halves the heat of a run" {
  var cotton = Trip(:single(:lisbon), Packing([:tee]))
  var wool = Trip(:single(:lisbon), Packing([:sweater]))
  hold(edit cotton, run, 1)
  hold(edit wool, run, 1)
  expect 0.5 < cotton.heat.level / wool.heat.level < 0.55
}

test "a second's run heats her by more the more she has on" {
  (peels, heat) = each((0, 6.692), (2, 5.732), (30, 0.5))
  var trip = rested_after(peels)
  hold(edit trip, run, 1)
  expect trip.heat.level.is_near(heat, 0.001)
}

test "a hop heats her, and by more the more she has on" {
  // The air takes 0.01 off in that hundredth of a second.
  expect heat_of_a_hop(0).is_near(5.505, 0.001)
  expect heat_of_a_hop(2).is_near(4.805, 0.001)
  expect heat_of_a_hop(30).is_near(0.99, 0.001)
}

test "hopping on the spot is enough to wilt her, and a rest gets her going again at 60%" {
  var trip = Trip(:single(:lisbon), Packing([:sweater]))
  while not trip.heat.is_wilted and trip.outcome == :underway {
    _ = trip.advance(0.01, Controls { hop: true })
  }

  expect trip.heat.level == 100.0 and trip.clock < 20.0

  while trip.heat.level > 60.0 {
    expect not trip.advance(0.01, Controls { steer: 1.0, hop: true }).hopped
    expect trip.body.position.x == start_x
  }

  hold(edit trip, run, 1)
  expect trip.body.position.x > start_x + 100.0
}

test "a skirt that wilts at the top of the stairs is ready again as soon as after any rest" {
  var trip = Trip(:single(:reykjavik), Packing([:skirt]))
  place(edit trip, trip.terminal.stretches[2].start + point(300.0, -130.0))
  add_heat(edit trip, 97.0)
  hold(edit trip, run, 3)

  // She has drifted into the rising air, which holds her off the floor.
  expect trip.heat.is_wilted and trip.body.footing is none
  hold(edit trip, run, 2)
  expect not trip.heat.is_wilted
}

test "wherever she wilts, and in any fabric, the wait is under five seconds" {
  set_time_limit(120s)
  outer = each(Garment.raincoat, Garment.sweater, Garment.duvet, Garment.skirt, Garment.tee)

  // She wears it alone, to fit every doorway. This flight has every kind of stretch.
  var dressed = Trip(:single(:reykjavik), Packing(Garment.all.filter(garment => garment != outer)))
  for _ in 0..29 { _ = dressed.peel() }
  for x in 200..24000 by 500 {
    var trip = copy dressed
    place(edit trip, point(F64(x), trip.terminal.floor_at(F64(x), 0.0) - 400.0))
    add_heat(edit trip, 100.0)
    while trip.heat.is_wilted and trip.clock < 5.0 { _ = trip.advance(0.1, run) }
    expect trip.clock < 5.0
  }
}

test "a peel cools her by that garment's warmth, and lets her run at once" {
  var trip = Trip(:single(:lisbon), Packing([:tweed, :tee]))
  add_heat(edit trip, 100.0)
  _ = trip.peel()
  expect trip.heat.level == 79.0
  hold(edit trip, run, 1)
  expect trip.body.position.x > start_x + 100.0
}

test "standing on the walkway carries her, and cools her twice as fast as a rest elsewhere" {
  // The walkway is past security, so she has to be narrow enough to have got there.
  var trip = Trip(:single(:reykjavik), Packing([:duvet, :parka, :sweater]))
  for _ in 0..2 { _ = trip.peel() }
  start = trip.terminal.stretches[5].start + point(400.0, -trip.radius())
  place(edit trip, start)
  add_heat(edit trip, 90.0)
  hold(edit trip, Controls {}, 2)
  expect trip.heat.level.is_near(54.0, 0.1) and trip.body.position.x > start.x + 450.0
}
