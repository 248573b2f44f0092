// A tour as the browser keeps it, with its garments by name.
import json { Json }

import ./booking { Booking }
import ./garments { Garment }
import ./outfit { Outfit }
import ./routes { TourNumber }
import ./tour { Tour }

pub data SavedDrop { garment: Text, at: Int }
pub data SavedBoarding { dropped: List<SavedDrop>, worn: List<Text>, seconds: F64 }
pub data SavedTour { number: Int, restarts: Int, boardings: List<SavedBoarding>, order: List<Text> }
pub SavedTour is Json

pub fn saved_form(tour: Tour) -> SavedTour {
  SavedTour {
    number: tour.number,
    restarts: tour.restarts,
    boardings: tour.boardings.map(boarding => SavedBoarding {
      dropped: boarding.outfit.dropped.map(drop => SavedDrop {
        garment: drop.garment.name,
        at: drop.at,
      }),
      worn: boarding.outfit.carried_on().names(),
      seconds: boarding.seconds,
    }),
    order: tour.packing.names(),
  }
}

// A damaged tour starts again at Dublin.
pub fn restore(saved: SavedTour) -> Tour {
  // It's never patched up into a tour that nobody played.
  claim saved_form(result) == saved
    or (result.boardings.is_empty() and result.packing.lost.is_empty())

  // Nobody restarts four billion times, so such a count is damage too.
  start = Tour(TourNumber.of(saved.number) else 1, restarts: u32.of(saved.restarts) else 0)
  if replay(start, saved) is some(tour) and saved_form(tour) == saved { return tour }
  start.restarted(start.number)
}

// Boards each flight again, so that the tour's own rules make it. Returns none if no run could have
// ended as one of them did.
fn replay(take tour: Tour, saved: SavedTour) -> Tour? {
  for boarding in saved.boardings {
    connection = try tour.connection()
    booking = Booking.connecting(connection)
    terminal = booking.terminal(tour.packing)

    tour.reorder(garments_named(boarding.dropped.map(drop => drop.garment) + boarding.worn))
    var outfit = Outfit(tour.packing)
    for drop in boarding.dropped { _ = outfit.peel(drop.at) }

    is_possible = 0.0 < boarding.seconds < F64(booking.seconds())
      and boarding.dropped.all(drop => 0.0 <= F64(drop.at) <= terminal.finish())
      and terminal.doorways().all(doorway => outfit.width() <= doorway.opening)
    if not (is_possible and tour.board(connection, outfit, boarding.seconds)) { return none }
  }

  tour.reorder(garments_named(saved.order))
  tour
}

fn garments_named(names: [Text]) -> List<Garment> {
  names.filter_map(name => Garment.from_name(name))
}
