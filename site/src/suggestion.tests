import ./airports { Airport }
import ./autopilot { obey, wearing_only }
import ./booking { Connection }
import ./garments { total_price }
import ./outfit { peels_to_fit }
import ./verdict { place_of }

// A corridor, the scanner, stairs, luggage and an elevator.
const dublin = Booking.connecting(Connection { number: 1, airport: :dublin })

// A corridor, stairs, a walkway, the scanner and an escalator.
const cairo = Booking.connecting(Connection { number: 1, airport: :cairo })

// An escalator, luggage, the scanner, a corridor and stairs.
const lima = Booking.connecting(Connection { number: 1, airport: :lima })

test "each stretch gets its fabric in turn, with cheap things for the scanner to take" {
  expect suggest(dublin, Packing([])).layers[..6]
    == [:poncho, :tee, :hoodie, :bridesmaid, :vest, :reindeer]
  expect suggest(cairo, Packing([])).layers[..3] == [:poncho, :bridesmaid, :reindeer]
}

test "a fabric that she has lost, or has only in something dear, is left out" {
  expect suggest(dublin, wearing_only([:cardigan, :duvet, :flamenco, :hoodie, :denim])).layers
    == [:hoodie, :duvet, :flamenco, :denim, :cardigan]
  expect suggest(dublin, wearing_only([])).layers == []
}

test "on tour 1, she still has the raincoat for the corridor after Lima's scanner" {
  set_time_limit(120s)
  var packing = Packing([])
  for airport in Airport.all[..4] {
    booking = Booking.connecting(Connection { number: 1, airport })
    packing = obey(booking, suggest(booking, packing)).outfit.carried_on()
  }

  expect packing.layers.size == 13 and total_price(packing.lost) == 241
  trip = obey(lima, suggest(lima, packing))
  expect trip.outcome == :boarded and trip.outfit.lost_value() <= 218

  // What's over it comes off at the scanner, and it stays on until the stairs.
  drops = trip.outfit.dropped
  at = drops.find_where(drop => drop.garment == :raincoat) else panic("it never came off")
  expect drops[at - 1..=at].map(drop => place_of(drop, trip.terminal))
    == ["Security", "Alpaca market"]
}

test "on tour 11, Lima's scanner takes dearer things than the ski pants and the raincoat" {
  booking = Booking.connecting(Connection { number: 11, airport: :lima })
  arrived = wearing_only([
    :ski_pants, :raincoat, :aloha, :overalls, :parka, :tweed, :denim, :gown, :trench, :cardigan,
    :blazer, :cashmere, :pajamas,
  ])
  expect width_of(arrived.layers) == 143
  order = suggest(booking, arrived).layers
  expect order[..peels_to_fit(order, 133)] == [:aloha, :overalls, :parka]
}

test "if she can't fit the scanner with the fabrics that she needs, it takes them" {
  order = suggest(lima, wearing_only([:raincoat, :flamenco]))
  expect order.layers == [:raincoat, :flamenco]
  trip = obey(lima, order)
  expect trip.outcome == :boarded and trip.outfit.worn == [] and trip.outfit.lost_value() == 78
}

test "a suggestion has just what she's wearing, and doesn't depend on its order" (
  connection: Connection,
  worn: List<Garment>,
) {
  order = suggest(:connecting(connection), wearing_only(worn))
  expect Set.of(order.layers) == Set.of(worn)
  expect order == suggest(:connecting(connection), wearing_only(worn.reversed()))
}

test "Suggest and the tips catch all five flights of tours 1 to 100" {
  set_time_limit(240s)
  frame = each(1.0 / 60.0, 0.1)
  for number in 1..=100 {
    var packing = Packing([])
    for airport in Airport.all {
      booking = Booking.connecting(Connection { number, airport })
      trip = obey(booking, suggest(booking, packing), frame: frame)
      expect (number, airport, trip.outcome) == (number, airport, :boarded)
      packing = trip.outfit.carried_on()
    }
  }
}
