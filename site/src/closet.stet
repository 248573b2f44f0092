// The player's choices, which are kept between visits.
import json { Json }
import storage

import ./booking { Booking }
import ./flights { Flight }
import ./garments { Garment }
import ./history { History }
import ./logbook
import ./packing { Packing }

pub type Tile = single(Flight) | tour

pub const tiles: List<Tile> = Flight.all.map(flight => Tile.single(flight)) + [Tile.tour]

fn Tile.saved_name(self) -> Str {
  if self is :single(flight) { flight.name } else { "tour" }
}

// Flights and garments are saved by name, so that one which has since gone is just skipped.
data Choices { flight: Text = "", orders: Map<Text, List<Text>> = Map() }
Choices is Json

live choices = storage.slot("choices", Choices {})

pub live tile: Tile =
  tiles.first_where(tile => tile.saved_name() == @choices.value.flight) else Tile.single(:lisbon)

// There's no plane to dress for once a tour is over.
pub live booking: Booking? = match @tile {
  :single(flight) => Booking.single(flight)
  :tour => logbook.tour.connection().map(connection => Booking.connecting(connection))
}

pub live packing: Packing = match @tile {
  :single(flight) => if @choices.value.orders.get(flight.name) is some(names) {
    Packing.from_names(names)
  } else {
    flight.suggested()
  }
  :tour => logbook.tour.packing
}

// This lasts until the page is reloaded. Each of a tour's flights has its own, so Undo stops at the
// last boarding or restart.
var histories = Map<Booking, History>()

pub live can_undo = @booking is some(booking)
  and @histories.get(booking) is some(history)
  and history.can_undo(@packing)

pub fn choose(chosen: Tile) { @choices.change(it => it.flight = chosen.saved_name()) }

pub fn move_layer(garment: Garment, to: Size) {
  var moved = copy @packing
  moved.move(moved.layers.find(garment) else panic("only what she's wearing is listed"), to)
  repack(moved)
}

pub fn shuffle() {
  var layers = copy @packing.layers
  for i in 1..layers.size { layers.swap(i, Random.below(i + 1)) }
  repack(@packing.with_outermost(layers))
}

pub fn repack(order: Packing) {
  booked = @booking else return
  @histories.get_or_insert(booked, History()).add(@packing, order)
  save(booked, order)
}

pub fn undo() {
  booked = @booking else return
  if @histories.get_or_insert(booked, History()).undo(@packing) is some(order) {
    save(booked, order)
  }
}

fn save(booked: Booking, order: Packing) {
  match booked {
    :single(flight) => @choices.change(it => it.orders[flight.name] = order.names())
    :connecting(connection) => logbook.reorder(connection, order)
  }
}
