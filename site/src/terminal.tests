fn only(kind: Kind) -> Terminal { Terminal([Leg { kind, name: "Test" }]) }

test "each stretch begins where the last one ended" {
  terminal = Terminal([
    Leg { kind: :escalator, name: "Up" },
    Leg { kind: :gate, name: "Gate", opening: 200 },
  ])
  expect terminal.stretches[2].start == point(3700.0, -750.0)
  expect terminal.stretch_at(3699.0).name == "Up" and terminal.stretch_at(3700.0).name == "Gate"
  expect terminal.doorways()
    == [Doorway { name: "Gate", foot: point(4700.0, -750.0), opening: 200 }]
  expect terminal.finish() == 4850.0
}

test "no floor doubles back on itself" (kind: Kind, seconds: u8) {
  points = only(kind).stretches[1].outline(F64(seconds))
  for i in 1..points.size { expect points[i - 1].x <= points[i].x }
}

test "the floor's height follows slopes and heaps" {
  expect only(:escalator).floor_at(2500.0, 0.0) == -375.0
  luggage = only(:luggage)
  expect [1990.0, 2010.0, 2200.0, 2400.0].map(x => luggage.floor_at(x, 0.0))
    == [0.0, -120.0, -240.0, 0.0]
}

test "the elevator goes all the way up and comes all the way down" {
  elevator = only(:elevator)
  expect [0.0, 3.5, 7.0, 14.0].map(seconds => elevator.floor_at(2300.0, seconds))
    == [0.0, -400.0, -800.0, 0.0]
}

test "the crowd only reaches head height" {
  expect only(:stairs).is_in_crowd(point(3500.0, 660.0))
  expect not only(:stairs).is_in_crowd(point(3500.0, 480.0))
}
