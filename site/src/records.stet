// The best boarding of each flight, which is kept between visits.
import json { Json }
import storage

import ./flights { Flight }

pub data Record { lost_value: Int, seconds: F64 }
pub Record is Json

data Records { best: Map<Text, Record> = Map() }
Records is Json

live records = storage.slot("records", Records {})

pub fn best(flight: Flight) -> Record? { @records.value.best.get(flight.name) }

// Dropping less comes first, and time only settles a tie.
fn Record.beats(self, other: Record) -> Bool {
  @lost_value < other.lost_value or (@lost_value == other.lost_value and @seconds < other.seconds)
}

fn Records.enter(edit self, flight: Flight, record: Record) -> Bool {
  spec before = (old @best).get(flight.name)
  claim result
    == (before is none
      or (before is some(best)
        and (record.lost_value < best.lost_value
          or (record.lost_value == best.lost_value and record.seconds < best.seconds))))
  claim if result {
    identical(@best.get(flight.name), some(record))
  } else {
    identical(self, old self)
  }

  claim every name, best in old @best {
    name == flight.name or identical(@best.get(name), some(best))
  }

  // No flight ever loses its best, or gets a dearer one.
  claim every name, best in old @best {
    @best.get(name) is some(now) and now.lost_value <= best.lost_value
  }

  if @best.get(flight.name) is some(known) and not record.beats(known) { return false }
  @best[flight.name] = record
  true
}

// Returns true if this is the best so far.
pub fn enter(flight: Flight, record: Record) -> Bool {
  @records.change(it => it.enter(flight, record))
}

test "only a cheaper boarding, or as cheap and quicker, replaces the best" {
  var kept = Records {}
  expect kept.enter(:lisbon, Record { lost_value: 40, seconds: 50.0 })
  expect not kept.enter(:lisbon, Record { lost_value: 41, seconds: 20.0 })
  expect kept.enter(:lisbon, Record { lost_value: 40, seconds: 49.0 })
  expect kept.enter(:lisbon, Record { lost_value: 39, seconds: 59.0 })
  expect kept.enter(:singapore, Record { lost_value: 500, seconds: 80.0 })
}
