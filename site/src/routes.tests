test "every route has four different stretches, a scanner between two, and the gate" {
  set_time_limit(120s)
  var seen = Set<List<Kind>>()
  for number in 1..=9999 {
    for airport in Airport.all {
      route = route_of(number, airport)
      expect route.size == 6 and Set.of(route).size == 6 and not route.has(:check_in)
      expect route[1..4].has(:security) and route[5] == :gate
      seen.add(route)
    }
  }

  // That's all there can be: 6 x 5 x 4 x 3 orders, with three places for the scanner.
  expect seen.size == 1080
}

test "no two airports of a tour have the same stretches, and no two tours the same routes" {
  set_time_limit(120s)
  var tours = Set<List<List<Kind>>>()
  for number in 1..=9999 {
    routes = Airport.all.map(airport => route_of(number, airport))
    expect Set.of(routes.map(route => route.sorted_by(kind => Int(kind)))).size == 5
    tours.add(routes)
  }

  expect tours.size == 9999
}

test "the doorways go by the width that she arrives at, down to 64 cm" {
  (width, scanner, door) = each(
    (260, 250, 235),
    (235, 225, 210),
    (229, 219, 204),
    (90, 80, 65),
    (88, 78, 64),
    (75, 65, 64),
    (70, 64, 64),
    (64, 64, 64),
  )
  doorways = terminal_of(route_of(1, :cairo), :cairo, width).doorways()
  expect doorways.map(doorway => "{doorway.name} {doorway.opening}")
    == ["Security {scanner}", "Gate 3 {door}"]
}

test "a number's routes stay as they were, since saved tours and bests go by them" {
  expect route_of(1, :dublin) == [:corridor, :security, :stairs, :luggage, :elevator, :gate]
  expect route_of(1, :cairo) == [:corridor, :stairs, :walkway, :security, :escalator, :gate]
  expect route_of(2, :tokyo) == [:elevator, :security, :corridor, :escalator, :stairs, :gate]
  expect route_of(9999, :lima) == [:walkway, :security, :corridor, :elevator, :luggage, :gate]
}
