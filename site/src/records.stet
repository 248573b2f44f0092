// The best boarding of each flight and the best finish of each tour, which are kept between visits.
import json { Json }
import storage

import ./ending { Ending, single_ending, tour_ending }
import ./score { Journey }
import ./tour { Tour }
import ./trip { Trip }

pub data Record { lost_value: Int, seconds: F64 }
pub Record is Json

data Records { best: Map<Text, Record> = Map() }
Records is Json

live records = storage.slot("records", Records {})

fn saved_name(journey: Journey) -> Text {
  match journey {
    :single(flight) => flight.name
    :tour(number) => "tour {number}"
  }
}

pub fn best(journey: Journey) -> Record? { @records.value.best.get(saved_name(journey)) }

pub fn best_stars(journey: Journey) -> Int {
  if best(journey) is some(record) { journey.stars(record.lost_value) } else { 0 }
}

// What a finished trip has to enter, if anything.
pub fn record_for(trip: Trip, ending: Ending) -> Record? {
  match ending {
    :caught_flight(_) => Record { lost_value: trip.outfit.lost_value(), seconds: trip.clock }
    :home(tour) => Record { lost_value: tour.lost_value(), seconds: tour.seconds() }
    else => none
  }
}

// Just what earns stars is entered, so a missed flight and part of a tour aren't.
pub proof fn just_stars_are_entered(trip: Trip, tour: Tour?) {
  spec ending = match trip.booking {
    :single(flight) => single_ending(trip, flight)
    :connecting(_) => tour_ending(trip, tour)
  }

  claim (record_for(trip, ending) is not none)
    == (trip.stars() > 0
      or (trip.booking is :connecting(_)
        and trip.outcome == :boarded
        and tour is some(left)
        and left.stars() > 0))
}

// Dropping less comes first, and time only settles a tie.
fn Record.beats(self, other: Record) -> Bool {
  @lost_value < other.lost_value or (@lost_value == other.lost_value and @seconds < other.seconds)
}

fn Records.enter(edit self, entry: Str, record: Record) -> Bool {
  spec before = (old @best).get(entry)
  claim result
    == (before is none
      or (before is some(best)
        and (record.lost_value < best.lost_value
          or (record.lost_value == best.lost_value and record.seconds < best.seconds))))
  claim if result { identical(@best.get(entry), some(record)) } else { identical(self, old self) }

  claim every name, best in old @best { name == entry or identical(@best.get(name), some(best)) }

  // No flight or tour ever loses its best, or gets a dearer one.
  claim every name, best in old @best {
    @best.get(name) is some(now) and now.lost_value <= best.lost_value
  }

  if @best.get(entry) is some(known) and not record.beats(known) { return false }
  @best[entry] = record
  true
}

// Returns true if this is the best so far.
pub fn enter(journey: Journey, record: Record) -> Bool {
  @records.change(it => it.enter(saved_name(journey), record))
}

test "only a cheaper boarding, or as cheap and quicker, replaces the best" {
  var kept = Records {}
  expect kept.enter("lisbon", Record { lost_value: 40, seconds: 50.0 })
  expect not kept.enter("lisbon", Record { lost_value: 41, seconds: 20.0 })
  expect kept.enter("lisbon", Record { lost_value: 40, seconds: 49.0 })
  expect kept.enter("lisbon", Record { lost_value: 39, seconds: 59.0 })
  expect kept.enter("singapore", Record { lost_value: 500, seconds: 80.0 })
}
