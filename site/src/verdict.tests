import ./autopilot { pilot }
import ./flights { Flight }
import ./packing { Packing }

const caught = Ending.caught_flight(:lisbon)

test "dropping less than the fee leaves her ahead" {
  trip =
    pilot.fly(:single(:lisbon), Packing([:poncho, :reindeer, :vest, :bridesmaid, :hoodie, :tutu]))
  expect headline(trip, caught) == "She beat the airline!"
  expect reckoning(trip, caught)
    == "She dodged a $50 fee, and left $35 of clothes in the terminal. She's $15 ahead."
}

test "dropping just the fee's worth doesn't beat the airline" {
  trip =
    pilot.fly(:single(:lisbon), Packing([:waders, :reindeer, :vest, :tutu, :tee, :windbreaker]))
  expect headline(trip, caught) == "She made it!"
  expect reckoning(trip, caught).ends_with("left $50 of clothes in the terminal. She broke even.")
}

test "dropping twice the fee's worth still boards, with one star" {
  trip = pilot.fly(:single(:lisbon), Packing([:trench, :cardigan, :parka, :gown]))
  expect trip.stars() == 1 and headline(trip, caught) == "Aboard, at a price"
  expect reckoning(trip, caught)
    == "She dodged a $50 fee, and left $565 of clothes in the terminal. The fee would have been $515 cheaper."
}

test "a drop is named for the stretch that it's in, up to the last centimeter" {
  terminal = Flight.lisbon.terminal()
  names = [0, 1499, 1500, 6699, 6700, 18899, 18900, 20050].map(
    at => place_of(Drop { garment: :tee, at }, terminal)
  )
  expect names == [
    "Check-in", "Check-in", "Polished corridor", "Polished corridor", "Down escalator", "Duty-free",
    "Gate 7", "Gate 7",
  ]
}
