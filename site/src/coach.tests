import ./autopilot { Player }
import ./body { Controls }
import ./booking { Booking, Connection }
import ./flights { Flight }
import ./garments { Garment }
import ./packing { Packing }
import ./terminal { Kind, Stretch }

fn tip_after(outer: List<Garment>, seconds: Int) -> Text {
  var trip = Trip(:single(:lisbon), Packing(outer))
  for _ in 0..seconds { _ = trip.advance(1.0, Controls { steer: 1.0 }) }
  tip_for(trip, false).text
}

test "the tip counts the layers down to the right fabric" {
  expect tip_after([:tee, :tutu, :poncho], 3)
    == "Peel 2 layers ($9) to reach something that slides!"
  expect tip_after([:poncho], 3) == "Something slick slides at twice the speed."
}

test "someone who's stuck is told why" {
  expect tip_after([:poncho, :tee, :tutu, :vest, :hoodie], 9)
    == "She's too slippery to climb this. Peel!"
  expect tip_after([:sweater], 16) == "Too hot to move! Wait it out, or peel."
}

test "a player who peels whenever they're told to catches the flight" (flight: Flight) {
  player = Player { peeling: :when_told, hopping: :over_luggage }
  expect player.fly(:single(flight), flight.suggested()).stars() == 2
}

test "wool isn't told to hop the luggage, since a hop only throws it off" {
  var trip = Trip(:single(:singapore), Packing([:sweater]))
  for _ in 0..3 { _ = trip.advance(1.0, Controls { steer: 1.0 }) }
  expect tip_for(trip, false).text == "Wool rolls up and over the heaps without a hop."
}

test "the tip at a doorway goes by the width that she has now" {
  var trip = Trip(:single(:lisbon), Packing([:sweater, :puffer]))
  while trip.doorway_in_the_way() is none and trip.outcome == :underway {
    _ = trip.advance(0.1, Controls { steer: 1.0 })
  }

  expect tip_for(trip, false).text == "She's 10 cm too wide for Security. Peel!"
  _ = trip.peel()
  expect tip_for(trip, false).text == "She's 3 cm too wide for Security. Peel!"
  _ = trip.peel()
  expect tip_for(trip, false).text == "She fits. Keep going!"
}

test "in any wool, holding Hop until told to let go costs no time on any climb" {
  set_time_limit(120s)
  (flight, wool) = (each(Flight.all), each(Garment.all.filter(garment => garment.fabric == :wool)))

  // She wears it alone, so that she fits every doorway and is never told to peel.
  var hopper =
    Trip(:single(flight), Packing(Garment.all.filter(garment => garment != wool) + [wool]))
  for _ in 0..29 { _ = hopper.peel() }
  var walker = copy hopper

  for stretch in flight.terminal().stretches {
    holds_hop = stretch.kind is :escalator | :elevator | :luggage
    cross(edit hopper, stretch, holds_hop)
    cross(edit walker, stretch, false)
    expect hopper.clock == walker.clock
  }

  expect hopper.body.position.x > 15_000.0
}

// Unlike a Player, this never peels, and never takes up Hop again.
fn cross(edit trip: Trip, stretch: Stretch, arrives_holding_hop: Bool) {
  var hop = arrives_holding_hop
  while trip.body.position.x < stretch.end().x and trip.outcome == :underway {
    if tip_for(trip, hop).text.starts_with("Let go of Hop") { hop = false }
    _ = trip.advance(0.05, Controls { steer: 1.0, hop })
  }
}

test "a player who does just what the tips say boards with two stars" {
  (flight, lost_value) = each((Flight.singapore, 184), (Flight.reykjavik, 101), (Flight.lisbon, 90))
  var trip = Trip(:single(flight), flight.suggested()), told_at = List<Text>()
  var player = Player { peeling: :when_told, hopping: :until_told }
  while trip.outcome == :underway {
    (held_hop, x) = (player.holds_hop, trip.body.position.x)
    player.play_frame(edit trip)
    if held_hop and not player.holds_hop { told_at.push(trip.terminal.stretch_at(x).name) }
  }

  expect trip.stars() == 2 and trip.outfit.lost_value() == lost_value
  if flight == :singapore { expect told_at.first() == "Down escalator" }
}

// The tip on reaching a stretch, with Run and Hop held all the way there.
fn tip_after_hopping_to(name: Str, flight: Flight, outer: List<Garment>) -> Tip {
  var trip = Trip(:single(flight), Packing(outer))
  while trip.terminal.stretch_at(trip.body.position.x).name != name or trip.heat.is_wilted {
    expect trip.outcome == :underway
    _ = trip.advance(0.05, Controls { steer: 1.0, hop: true })
  }

  tip_for(trip, true)
}

test "a tip to peel comes before one to let go, and only wool is told to let go" {
  expect tip_after_hopping_to("Tour group", :singapore, [:sweater, :puffer])
    == Tip { text: "Peel 1 layer ($22) to reach something that bounces!", says_peel: true }
  expect tip_after_hopping_to("Tour group", :singapore, [:sweater])
    == Tip { text: "Let go of Hop! Wool climbs without it." }
  expect tip_after_hopping_to("Down escalator", :lisbon, [:puffer, :tee, :hoodie, :tutu])
    == Tip { text: "It's going the wrong way. Wool grips best." }
}

// The tip a few meters past check-in, with Hop not held.
fn first_tip(booking: Booking, outer: List<Garment>) -> Tip {
  var trip = Trip(booking, Packing(outer))
  while trip.body.position.x < 1700.0 { _ = trip.advance(0.1, Controls { steer: 1.0 }) }
  tip_for(trip, false)
}

fn tour_beginning_with(kind: Kind) -> Booking {
  for number in 1..=9999 {
    connection = Connection { number, airport: :dublin }
    if connection.route()[0] == kind { return :connecting(connection) }
  }

  panic("no tour begins with that")
}

test "on a tour, no tip offers a peel to reach a fabric for more than $60" {
  tour = tour_beginning_with(:luggage)
  rolls = Tip { text: "Wool rolls up and over the heaps without a hop." }
  expect first_tip(tour, [:cardigan, :puffer]) == rolls
  expect first_tip(tour, [:flamenco, :puffer])
    == Tip { text: "Peel 1 layer ($60) to reach something that bounces!", says_peel: true }
  expect first_tip(:single(:singapore), [:cardigan, :puffer]).text
    == "Peel 1 layer ($150) to reach something that bounces!"

  // It's the layers' total that counts, which is $61 here.
  expect first_tip(tour, [:sweater, :overalls, :bridesmaid, :puffer]) == rolls
}

test "on a tour, she's still told when something dear is too slippery" {
  expect first_tip(tour_beginning_with(:escalator), [:trench, :sweater])
    == Tip { text: "She's too slippery to climb this. Peel!", says_peel: true }
}
