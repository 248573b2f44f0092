import ./autopilot { fly, wants_to_peel }
import ./packing { Packing }

test "dropping less than the fee leaves her ahead" {
  trip =
    fly(:lisbon, Packing([:poncho, :reindeer, :vest, :bridesmaid, :hoodie, :tutu]), wants_to_peel)
  expect headline(trip) == "She beat the airline!"
  expect reckoning(trip)
    == "She dodged a $50 fee, and left $35 of clothes in the terminal. She's $15 ahead."
}

test "dropping just the fee's worth doesn't beat the airline" {
  trip =
    fly(:lisbon, Packing([:waders, :reindeer, :vest, :tutu, :tee, :windbreaker]), wants_to_peel)
  expect headline(trip) == "She made it!"
  expect reckoning(trip).ends_with("left $50 of clothes in the terminal. She broke even.")
}
