test "the chosen garments go outside, and a repeat is skipped" {
  packing = Packing([:tutu, :parka, :tutu])
  expect packing.layers[..3] == [:tutu, :parka, :raincoat]
  expect packing.layers.size == 30
}

test "a move keeps the other layers in order" {
  var packing = Packing([:tutu, :parka, :tee, :scarf])
  packing.move(0, 2)
  expect packing.layers[..4] == [:parka, :tee, :tutu, :scarf]
  packing.move(3, 0)
  expect packing.layers[..4] == [:scarf, :parka, :tee, :tutu]
}

test "a full order is kept as it is" (outer: List<Garment>) {
  layers = Packing(outer).layers
  expect Packing(layers).layers == layers
}

test "an order reads back from its names" (outer: List<Garment>) {
  order = Packing(outer)
  expect Packing.from_names(order.names()) == order
}
