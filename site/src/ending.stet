// The ways in which a run can end. Which one it was is worked out once, as it finishes.
import ./airports { Airport }
import ./flights { Flight }
import ./tour { Tour }
import ./trip { Trip }

// Each Tour is as the run left it, so no other tab can change it under its report.
pub type Ending =
  | caught_flight(Flight)
  | missed_flight
  | caught_connection(tour: Tour, next: Airport)
  | missed_connection(Tour)
  | home(Tour)
  | tour_moved_on  // Another tab boarded or restarted first, so the run changes nothing.

pub fn single_ending(trip: Trip, flight: Flight) -> Ending {
  if trip.outcome == :boarded { :caught_flight(flight) } else { :missed_flight }
}

// `settled` is the tour as the trip left it, or none if it had moved on.
pub fn tour_ending(trip: Trip, settled: Tour?) -> Ending {
  tour = settled else return :tour_moved_on
  if trip.outcome != :boarded { return :missed_connection(tour) }
  if tour.connection() is some(next) { :caught_connection(tour, next.airport) } else { :home(tour) }
}
