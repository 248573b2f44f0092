// The player's choices, which are kept between visits.
import json { Json }
import storage

import ./flights { Flight }
import ./garments { Garment }
import ./history { History }
import ./packing { Packing }

// Flights and garments are saved by name, so that one which has since gone is just skipped.
data Choices { flight: Text = "", orders: Map<Text, List<Text>> = Map() }
Choices is Json

live choices = storage.slot("choices", Choices {})

pub live flight = Flight.from_name(@choices.value.flight) else Flight.lisbon

pub live packing = if @choices.value.orders.get(@flight.name) is some(names) {
  Packing.from_names(names)
} else {
  @flight.suggested()
}

// This lasts until the page is reloaded.
var histories = Map<Flight, History>()

pub live can_undo = @histories.get(@flight) is some(history) and history.can_undo(@packing)

pub fn choose(chosen: Flight) { @choices.change(it => it.flight = chosen.name) }

pub fn move_layer(garment: Garment, to: Size) {
  var moved = copy @packing
  moved.move(moved.layers.find(garment) else panic("every garment is packed"), to)
  repack(moved)
}

pub fn shuffle() {
  var layers = copy @packing.layers
  for i in 1..layers.size { layers.swap(i, Random.below(i + 1)) }
  repack(Packing(layers))
}

pub fn repack(order: Packing) {
  @histories.get_or_insert(@flight, History()).add(@packing, order)
  save(order)
}

pub fn undo() {
  if @histories.get_or_insert(@flight, History()).undo(@packing) is some(order) { save(order) }
}

fn save(order: Packing) {
  name = @flight.name
  @choices.change(it => it.orders[name] = order.names())
}
