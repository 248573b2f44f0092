// The changes that have been made to one flight's order, so that each can be undone.
import ./packing { Packing }

data Change { before: Packing, after: Packing }

pub type History { changes: List<Change> = [] }

pub fn History.new() -> History { History {} }

pub fn History.add(edit self, before: Packing, after: Packing) {
  claim if before != after { @changes == old @changes + [Change { before, after }] }

  if before != after { @changes.push(Change { before, after }) }
}

// If the order isn't as the last change left it, another tab has changed it since.
pub fn History.can_undo(self, now: Packing) -> Bool {
  @changes.last() is some(change) and change.after == now
}

// Returns the order to go back to.
pub fn History.undo(edit self, now: Packing) -> Packing? {
  claim (result is not none) == ((old @changes).last()?.after == now)

  // It takes back one change, and the earlier ones are still there to undo.
  claim if result is some(order) {
    old @changes == @changes + [Change { before: order, after: now }]
  } else {
    identical(self, old self)
  }

  if not @can_undo(now) { return none }
  (try @changes.pop()).before
}

test "a move that changes nothing leaves nothing to undo" {
  var history = History()
  history.add(Packing([:tutu]), Packing([:tutu]))
  expect not history.can_undo(Packing([:tutu]))
}

test "Undo goes back as far as another tab's order, and no further" {
  (first, mine, theirs, last) = (Packing([]), Packing([:tutu]), Packing([:gown]), Packing([:tee]))
  var history = History()
  history.add(first, mine)
  history.add(theirs, last)
  expect history.undo(last) == theirs
  expect history.undo(theirs) is none
}
