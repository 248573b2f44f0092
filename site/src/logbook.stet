// The one world tour that the browser keeps, which every tab shares.
import storage

import ./booking { Connection }
import ./outfit { Outfit }
import ./packing { Packing }
import ./saved_tour { restore, saved_form }
import ./tour { Tour }

live saved = storage.slot("tour", saved_form(Tour(1)))

pub live tour = restore(@saved.value)

pub fn reorder(connection: Connection, order: Packing) {
  @saved.change(it => {
    var newest = restore(it)
    if newest.connection() != connection { return }
    newest.reorder(order.layers)
    it = saved_form(newest)
  })
}

// Returns the tour as this boarding left it, or none if another tab had moved it on.
pub fn board(connection: Connection, outfit: Outfit, seconds: F64) -> Tour? {
  @saved.change(it => {
    var newest = restore(it)
    if not newest.board(connection, outfit, seconds) { return none }
    it = saved_form(newest)
    some(newest)
  })
}
