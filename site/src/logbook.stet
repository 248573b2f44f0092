// The one world tour that the browser keeps, which every tab shares.
import storage

import ./booking { Connection }
import ./packing { Packing }
import ./routes { TourNumber }
import ./saved_tour { restore, saved_form }
import ./tour { Tour }
import ./trip { Trip }

live saved = storage.slot("tour", saved_form(Tour(1)))

pub live tour = restore(@saved.value)

pub fn reorder(connection: Connection, order: Packing) {
  @saved.change(it => {
    var newest = restore(it)
    if newest.connection() != connection { return }
    newest.reorder(order.layers)
    it = saved_form(newest)
  })
}

// Whether another tab has boarded or restarted since this was the flight to catch.
pub fn has_moved_on(connection: Connection) -> Bool { @tour.connection() != connection }

// Returns the tour as a finished run for `connection` leaves it, or none if it had moved on.
pub fn settle(connection: Connection, trip: Trip) -> Tour? {
  if trip.outcome != :boarded {
    return if has_moved_on(connection) { none } else { @tour }
  }

  @saved.change(it => {
    var newest = restore(it)
    if not newest.board(connection, trip.outfit, trip.clock) { return none }
    it = saved_form(newest)
    some(newest)
  })
}

// This looks afresh, since a tab that was asleep may not have heard of another's boarding.
pub fn is_partway() -> Bool {
  @saved.read_again()
  @tour.is_partway()
}

pub fn restart(number: TourNumber) {
  @saved.change(it => it = saved_form(restore(it).restarted(number)))
}
