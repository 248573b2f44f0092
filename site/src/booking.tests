import ./autopilot { streaker, wearing_only }
import ./body { Controls }
import ./garments { Garment }
import ./trip { Trip }

// One connection for each route that any tour has.
fn one_of_each_route() -> List<Connection> {
  var found = Map<List<Kind>, Connection>()
  for number in 1..=9999 {
    for airport in Airport.all {
      _ = found.get_or_insert(route_of(number, airport), Connection { number, airport })
    }
  }

  found.values()
}

test "in the leotard alone, she catches the flight on every route of every tour" {
  set_time_limit(240s)
  connections = one_of_each_route()
  expect connections.size == 1080
  for connection in connections {
    trip = streaker.fly(:connecting(connection), wearing_only([]))
    expect trip.outcome == :boarded and trip.clock < 73.0
  }
}

test "whatever she arrives in, she can peel it all and catch the flight, at any frame rate" (
  connection: Connection,
  worn: List<Garment>,
  frame_ms: u8,
) {
  set_time_limit(120s)
  frame = F64(frame_ms % 97 + 4) / 1000.0
  expect streaker.fly(:connecting(connection), wearing_only(worn), frame: frame).outcome == :boarded
}

test "a tour's gate closes after 80 seconds" {
  var trip = Trip(:connecting(Connection { number: 1, airport: each(Airport.all) }), Packing([]))
  for _ in 0..799 { _ = trip.advance(0.1, Controls {}) }
  expect trip.outcome == :underway
  _ = trip.advance(0.2, Controls {})
  expect trip.outcome == :missed
}

test "one boarding of a tour earns no stars" {
  trip = streaker.fly(:connecting(Connection { number: 1, airport: :dublin }), Packing([]))
  expect trip.outcome == :boarded and trip.stars() == 0
}
