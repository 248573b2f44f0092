import random

import ./airports { Airport }
import ./autopilot { tip_follower, wearing_only }
import ./booking { Connection }
import ./garments { Fabric, total_price }
import ./outfit { peels_to_fit }
import ./verdict { place_of }

// A corridor, the scanner, stairs, luggage and an elevator.
const dublin = Booking.connecting(Connection { number: 1, airport: :dublin })

// A corridor, stairs, a walkway, the scanner and an escalator.
const cairo = Booking.connecting(Connection { number: 1, airport: :cairo })

// An escalator, luggage, the scanner, a corridor and stairs.
const lima = Booking.connecting(Connection { number: 1, airport: :lima })

test "each stretch gets its fabric in turn, with cheap things for the scanner to take" {
  expect suggest(dublin, Packing([])).layers[..6]
    == [:poncho, :tee, :hoodie, :bridesmaid, :vest, :reindeer]
  expect suggest(cairo, Packing([])).layers[..3] == [:poncho, :bridesmaid, :reindeer]
}

test "a fabric that she has lost, or has only in something dear, is left out" {
  expect suggest(dublin, wearing_only([:cardigan, :duvet, :flamenco, :hoodie, :denim])).layers
    == [:hoodie, :denim, :flamenco, :duvet, :cardigan]
  expect suggest(dublin, wearing_only([])).layers == []
}

test "on tour 1, she still has the raincoat for the corridor after Lima's scanner" {
  set_time_limit(120s)
  var packing = Packing([])
  for airport in Airport.all[..4] {
    booking = Booking.connecting(Connection { number: 1, airport })
    packing = tip_follower.fly(booking, suggest(booking, packing)).outfit.carried_on()
  }

  expect packing.layers.size == 13 and total_price(packing.lost) == 241
  trip = tip_follower.fly(lima, suggest(lima, packing))
  expect trip.outcome == :boarded and trip.outfit.lost_value() <= 218

  // What's over it comes off at the scanner, and it stays on until the stairs.
  drops = trip.outfit.dropped
  at = drops.find_where(drop => drop.garment == :raincoat) else panic("it never came off")
  expect drops[at - 1..=at].map(drop => place_of(drop, trip.terminal))
    == ["Security", "Alpaca market"]
}

test "on tour 11, Lima's scanner takes dearer things than the ski pants and the raincoat" {
  booking = Booking.connecting(Connection { number: 11, airport: :lima })
  arrived = wearing_only([
    :ski_pants, :raincoat, :aloha, :overalls, :parka, :tweed, :denim, :gown, :trench, :cardigan,
    :blazer, :cashmere, :pajamas,
  ])
  expect width_of(arrived.layers) == 143
  order = suggest(booking, arrived).layers
  expect order[..peels_to_fit(order, 133)] == [:aloha, :overalls, :parka]
}

test "if she can't fit the scanner with the fabrics that she needs, it takes them" {
  order = suggest(lima, wearing_only([:raincoat, :flamenco]))
  expect order.layers == [:raincoat, :flamenco]
  trip = tip_follower.fly(lima, order)
  expect trip.outcome == :boarded and trip.outfit.worn == [] and trip.outfit.lost_value() == 78
}

test "a suggestion has just what she's wearing, and doesn't depend on its order" (
  connection: Connection,
  worn: List<Garment>,
) {
  order = suggest(:connecting(connection), wearing_only(worn))
  expect Set.of(order.layers) == Set.of(worn)
  expect order == suggest(:connecting(connection), wearing_only(worn.reversed()))
}

fn is_cheap(garment: Garment, fabric: Fabric) -> Bool {
  garment.fabric == fabric and garment.price <= 60
}

// Whether the scanner's forecast takes every cheap garment of a fabric that's first needed after
// it, though she could fit with one of each such fabric on.
fn wastes_a_fabric(terminal: Terminal, order: [Garment]) -> Bool {
  scanner = terminal.stretches.find_where(stretch => stretch.kind == :security)
    else panic("it has no scanner")
  opening = terminal.stretches[scanner].opening else panic("it has no doorway")
  needed = Fabric.all.filter(
    fabric => terminal.stretches.find_where(stretch => stretch.kind.suits == fabric) is some(first)
      and first > scanner
      and order.any(garment => is_cheap(garment, fabric))
  )

  // Her width in every way of wearing just one of each.
  var widths: List<Int> = [64]
  for fabric in needed {
    choices = order.filter(garment => is_cheap(garment, fabric))
    widths = widths.flat_map(width => choices.map(garment => width + garment.bulk))
  }

  kept = order[peels_to_fit(order, opening)..]
  widths.any(width => width <= opening)
    and needed.any(fabric => not kept.any(garment => is_cheap(garment, fabric)))
}

// Each stretch in turn gets its fabric, and each doorway what's cheapest for its bulk, with no
// thought for what comes later.
fn thriftiest(terminal: Terminal, worn: [Garment]) -> List<Garment> {
  var rest = Garment.all
    .filter(garment => worn.has(garment))
    .sorted_by(garment => 100 * garment.price / garment.bulk)
  var order = List<Garment>(), on_top = List<Garment>()
  for stretch in terminal.stretches {
    if stretch.opening is some(opening) {
      if width_of(on_top + rest) > opening { on_top = [] }
      while width_of(rest) > opening { order.push(rest.remove(0)) }
    }

    fabric = stretch.kind.suits else continue
    if on_top.any(garment => garment.fabric == fabric) { continue }
    on_top = [rest.remove(rest.find_where(garment => is_cheap(garment, fabric)) else continue)]
    order.extend(on_top)
  }

  order + rest
}

test "whatever she arrives in, the scanner leaves her the fabrics to come, and that alone costs more" {
  set_time_limit(120s)
  var rng = random.new(each(1..=4)), owned: List<Garment> = Garment.all, dearer = 0
  for _ in 0..2500 {
    // Most of the trouble comes when she has little left.
    rng.shuffle(edit owned)
    arrived = wearing_only(owned[..rng.below(if rng.below(2) == 0 { 8 } else { 31 })])
    booking = Booking.connecting(Connection {
      number: 1 + rng.below(9999),
      airport: Airport.all[rng.below(5)],
    })

    terminal = booking.terminal(arrived)
    (order, thrifty) = (suggest(booking, arrived).layers, thriftiest(terminal, arrived.layers))
    expect (booking, order, wastes_a_fabric(terminal, order)) == (booking, order, false)
    if wastes_a_fabric(terminal, thrifty) { dearer += 1 } else { expect order == thrifty }
  }

  expect dearer > 100
}

test "Suggest and the tips catch all five flights of tours 1 to 100, and no scanner wastes a fabric" {
  set_time_limit(240s)
  frame = each(1.0 / 60.0, 0.1)
  for number in 1..=100 {
    var packing = Packing([])
    for airport in Airport.all {
      booking = Booking.connecting(Connection { number, airport })
      order = suggest(booking, packing)
      trip = tip_follower.fly(booking, order, frame: frame)
      expect (number, airport, trip.outcome) == (number, airport, :boarded)
      expect (number, airport, wastes_a_fabric(trip.terminal, order.layers))
        == (number, airport, false)
      packing = trip.outfit.carried_on()
    }
  }
}
