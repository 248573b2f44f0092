import ./airports { Airport }
import ./autopilot { obey, wearing_only }
import ./booking { Connection }

// A corridor, the scanner, stairs, luggage and an elevator.
const dublin = Booking.connecting(Connection { number: 1, airport: :dublin })

// A corridor, stairs, a walkway, the scanner and an escalator.
const cairo = Booking.connecting(Connection { number: 1, airport: :cairo })

test "each stretch gets its fabric in turn, with cheap things for the scanner to take" {
  expect suggest(dublin, Packing([])).layers[..6]
    == [:poncho, :tee, :hoodie, :bridesmaid, :vest, :reindeer]
  expect suggest(cairo, Packing([])).layers[..3] == [:poncho, :bridesmaid, :reindeer]
}

test "a fabric that she has lost, or has only in something dear, is left out" {
  expect suggest(dublin, wearing_only([:cardigan, :duvet, :flamenco, :hoodie, :denim])).layers
    == [:hoodie, :duvet, :flamenco, :denim, :cardigan]
  expect suggest(dublin, wearing_only([])).layers == []
}

test "a suggestion has just what she's wearing, and doesn't depend on its order" (
  connection: Connection,
  worn: List<Garment>,
) {
  order = suggest(:connecting(connection), wearing_only(worn))
  expect Set.of(order.layers) == Set.of(worn)
  expect order == suggest(:connecting(connection), wearing_only(worn.reversed()))
}

test "Suggest and the tips catch all five flights of tours 1 to 100" {
  set_time_limit(240s)
  frame = each(1.0 / 60.0, 0.1)
  for number in 1..=100 {
    var packing = Packing([])
    for airport in Airport.all {
      booking = Booking.connecting(Connection { number, airport })
      trip = obey(booking, suggest(booking, packing), frame: frame)
      expect (number, airport, trip.outcome) == (number, airport, :boarded)
      packing = trip.outfit.carried_on()
    }
  }
}
