import ./autopilot { fly }
import ./body { Controls }
import ./flights { Flight }
import ./garments { Garment }
import ./packing { Packing }

fn tip_after(outer: List<Garment>, seconds: Int) -> Text {
  var trip = Trip(:lisbon, Packing(outer))
  for _ in 0..seconds { _ = trip.advance(1.0, Controls { steer: 1.0 }) }
  tip_for(trip).text
}

test "the tip counts the layers down to the right fabric" {
  expect tip_after([:tee, :tutu, :poncho], 3)
    == "Peel 2 layers ($9) to reach something that slides!"
  expect tip_after([:poncho], 3) == "Something slick slides at twice the speed."
}

test "someone who's stuck is told why" {
  expect tip_after([:poncho, :tee, :tutu, :vest, :hoodie], 9)
    == "She's too slippery to climb this. Peel!"
  expect tip_after([:sweater], 16) == "Too hot to move! Wait it out, or peel."
}

test "a player who peels whenever they're told to catches the flight" (flight: Flight) {
  expect fly(flight, flight.suggested(), trip => tip_for(trip).says_peel).stars() == 2
}

test "wool isn't told to hop the luggage, since a hop only throws it off" {
  var trip = Trip(:singapore, Packing([:sweater]))
  for _ in 0..3 { _ = trip.advance(1.0, Controls { steer: 1.0 }) }
  expect tip_for(trip).text == "Wool rolls up and over the heaps without a hop."
}

test "the tip at a doorway goes by the width that she has now" {
  var trip = Trip(:lisbon, Packing([:sweater, :puffer]))
  while trip.doorway_in_the_way() is none and trip.outcome == :underway {
    _ = trip.advance(0.1, Controls { steer: 1.0 })
  }

  expect tip_for(trip).text == "She's 10 cm too wide for Security. Peel!"
  _ = trip.peel()
  expect tip_for(trip).text == "She's 3 cm too wide for Security. Peel!"
  _ = trip.peel()
  expect tip_for(trip).text == "She fits. Keep going!"
}
