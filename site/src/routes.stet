// The way through each of a tour's airports, which its number alone settles.
import random

import ./airports { Airport }
import ./outfit { bare_width }
import ./terminal { Kind, Leg, Opening, Terminal }

pub const tour_count = 9999

pub type TourNumber = Int where 1 <= it <= tour_count

pub fn read_number(typed: Str) -> TourNumber? { TourNumber.of(try typed.trim().to_int()) }

// Each `draw` gives a different one of the other numbers.
pub fn other_number(number: TourNumber, draw: Int) -> TourNumber {
  require 0 <= draw < tour_count - 1
  claim result != number

  (number + draw) % tour_count + 1
}

const kinds: List<Kind> = [:corridor, :escalator, :elevator, :luggage, :stairs, :walkway]

// Each of the fifteen ways to choose four of the six kinds.
const foursomes: List<List<Kind>> = kinds.flat_map(
  first => kinds
    .filter(second => Int(second) > Int(first))
    .map(second => kinds.filter(kind => kind != first and kind != second))
)

// What she crosses after check-in. Saved tours and bests go by this, so its draws must not change.
pub fn route_of(number: TourNumber, airport: Airport) -> List<Kind> {
  // The whole tour is dealt from one deck, so no two of its airports have the same four.
  var dealer = random.new(number), deck = copy foursomes
  dealer.shuffle(edit deck)

  var rng = random.stream(number, 1 + Int(airport)), route = copy deck[Int(airport)]
  rng.shuffle(edit route)
  route.insert(1 + rng.below(3), :security)
  route.push(:gate)
  route
}

// The doorway in a stretch of this kind, if she arrives at the airport this wide.
pub fn opening_for(kind: Kind, width: Int) -> Opening? {
  claim (result is not none) == (kind is :security | :gate)
  claim if kind == :security {
    result == (if width < 74 { 64 } else { width - 10 })
  }

  claim if kind == :gate {
    result == (if width < 89 { 64 } else { width - 25 })
  }

  // She can always peel enough to fit, and has to peel something unless she's in just her leotard.
  claim if result is some(opening) {
    opening >= bare_width and (opening < width or width <= bare_width)
  }

  Opening(max(width - (try squeeze(kind)), bare_width))
}

// How much narrower than her the airline makes each doorway.
pub table squeeze(kind: Kind) -> Int? {
  :security => 10
  :gate     => 25
  else      => none
}

pub fn terminal_of(route: [Kind], airport: Airport, width: Int) -> Terminal {
  Terminal(route.map(kind => Leg {
    kind,
    name: airport.name_of(kind),
    opening: opening_for(kind, width),
  }))
}
