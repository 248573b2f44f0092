test "peeling takes the outermost layer, and the next one sets the handling" {
  var outfit = Outfit(Packing([:raincoat, :puffer]))
  expect outfit.width() == 260
  expect outfit.handling() == Handling { fabric: :slick, grip: 6, bounce: 12 }

  expect outfit.peel(1200) == some(:raincoat)
  expect outfit.width() == 255 and outfit.lost_value() == 18
  expect outfit.handling() == Handling { fabric: :padded, grip: 46, bounce: 78 }
  expect outfit.dropped == [Drop { garment: :raincoat, at: 1200 }]
}

test "there's nothing to peel after thirty layers" {
  var outfit = Outfit(Packing([]))
  for at in 0..30 { _ = outfit.peel(at) }
  expect outfit.peel(99) is none
  expect outfit.width() == 64 and outfit.warmth() == 0 and outfit.dropped.size == 30
  expect outfit.handling() == Handling { fabric: :cotton, grip: 72, bounce: 32 }
}

test "an exact fit needs no more peeling" {
  layers = Packing([:raincoat, :puffer]).layers
  expect peels_to_fit(layers, 260) == 0
  expect peels_to_fit(layers, 255) == 1
  expect peels_to_fit(layers, 254) == 2
  expect peels_to_fit(layers, 64) == 30
}

test "a doorway that she already fits has no last layer" {
  expect last_peel([:hoodie], 70) is none and last_peel([], 64) is none
  expect last_peel([:hoodie], 69) == LastPeel { garment: :hoodie, width: 64 }
}

test "what she dropped before a boarding stays lost, whatever the next order" {
  var first = Outfit(Packing([:puffer, :tutu, :skirt]))
  for at in 0..2 { _ = first.peel(at) }
  expect first.carried_on().layers == first.worn

  var second = Outfit(first.carried_on().with_outermost([:tutu, :duvet, :puffer, :tee, :duvet]))
  expect second.worn[..4] == [:duvet, :tee, :skirt, :raincoat] and second.width() == 239
  _ = second.peel(700)
  expect second.lost_value() == 38 and second.total_lost_value() == 72
  expect second.carried_on().lost == [:puffer, :tutu, :duvet]
}

test "garments go back on from the last that she dropped, until she's as she began" {
  began = Outfit(Packing([:raincoat, :puffer]))
  var outfit = copy began
  for at in [700, 1200] { _ = outfit.peel(at) }

  expect outfit.put_on() == some(:puffer)
  expect outfit.width() == 255 and outfit.lost_value() == 18
  expect outfit.handling() == Handling { fabric: :padded, grip: 46, bounce: 78 }
  expect outfit.dropped == [Drop { garment: :raincoat, at: 700 }]

  expect outfit.put_on() == some(:raincoat) and outfit == began
  expect outfit.put_on() is none and outfit == began
}

test "what she left at an earlier airport can't go back on" {
  var first = Outfit(Packing([:puffer]))
  _ = first.peel(700)
  var second = Outfit(first.carried_on())
  expect second.put_on() is none and second.total_lost_value() == 26
}
