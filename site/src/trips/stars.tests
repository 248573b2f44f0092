// Each single flight can be caught, and what a boarding earns.
import ../autopilot { pilot, streaker }
import ../flights { Flight }
import ../garments { Garment }
import ../packing { Packing }
import ../trip { Trip, put_aboard, set_clock }

test "the suggested order catches each flight with two stars" (flight: Flight) {
  expect pilot.fly(:single(flight), flight.suggested()).stars() == 2
}

test "each flight can be caught for less than its fee" {
  lisbon = Packing([:poncho, :reindeer, :vest, :bridesmaid, :hoodie, :tutu])
  expect pilot.fly(:single(:lisbon), lisbon).stars() == 3

  reykjavik =
    Packing([:reindeer, :bridesmaid, :hoodie, :vest, :windbreaker, :scarf, :tutu, :housecoat])
  expect pilot.fly(:single(:reykjavik), reykjavik).stars() == 3

  singapore = Packing([
    :vest, :reindeer, :hoodie, :tee, :poncho, :bridesmaid, :scarf, :puffer, :windbreaker,
    :housecoat, :tutu, :duvet,
  ])
  expect pilot.fly(:single(:singapore), singapore).stars() == 3
}

test "she's never stuck for good, since her leotard crosses every stretch" (flight: Flight) {
  var trip = Trip(:single(flight), Packing([])), player = streaker
  for _ in 0..3000 {
    if trip.outcome == :boarded { break }

    // The gate is held open, since this is a slow way to go.
    if trip.clock >= 56.0 { set_clock(edit trip, trip.clock - 56.0) }
    player.play_frame(edit trip)
  }

  expect trip.outcome == :boarded
}

test "a boarding's stars go by the worth of what she dropped, right up to each line" {
  (dropped, stars) = each(
    ([Garment.overalls, :waders], 3),    // $49
    ([Garment.denim, :bridesmaid], 2),   // $50
    ([Garment.tweed, :housecoat], 2),    // $99
    ([Garment.trench, :bridesmaid], 1),  // $100
    ([Garment.gown, :cardigan], 1),
  )
  var trip = Trip(:single(:lisbon), Packing(dropped))
  for _ in dropped { _ = trip.peel() }
  expect trip.stars() == 0
  put_aboard(edit trip)
  expect trip.stars() == stars
}

test "no flight can be caught without dropping something" (flight: Flight) {
  terminal = flight.terminal()
  expect terminal.doorways()
    .all(doorway => doorway.opening < Trip(:single(flight), Packing([])).outfit.width())
  expect terminal.doorways().last()?.foot.x == terminal.finish() - 150.0
}
