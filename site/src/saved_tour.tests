import ./autopilot { tip_follower, wants_to_hop, wants_to_peel }
import ./body { Controls }
import ./suggestion { suggest }
import ./touring { thrifty_drops, tour_after }
import ./trip { Trip }

fn read_back(tour: Tour) -> Tour {
  restore(json.decode<SavedTour>(json.encode(saved_form(tour))))
}

test "a tour that's really played reads back as it was, all the way home" (
  number: TourNumber,
  restarts: u8,
  outer: List<Garment>,
) {
  set_time_limit(120s)
  var tour = Tour(number, restarts: restarts)
  while tour.connection() is some(connection) {
    tour.reorder(outer)
    expect read_back(tour) == tour
    trip = tip_follower.fly(:connecting(connection), suggest(:connecting(connection), tour.packing))
    expect trip.outcome == :boarded and tour.board(connection, trip.outfit, trip.clock)
  }

  expect read_back(tour) == tour
}

test "a tour still reads back if she snatches at her clothes from inside the plane's door" {
  var tour = Tour(11)
  connection = tour.connection() else panic("she's home")
  var trip = Trip(:connecting(connection), tour.packing)
  door = trip.terminal.doorways().last() else panic("there's no door")
  while trip.outcome == :underway {
    x = trip.body.position.x
    if x > trip.terminal.finish() - 10.0 {
      _ = trip.put_on()
    } else if x > door.foot.x - 100.0 or x < door.foot.x - 1000.0 {
      if wants_to_peel(trip) { _ = trip.peel() }
    }

    _ = trip.advance(0.01, Controls { steer: 1.0, hop: wants_to_hop(trip) })
  }

  expect trip.outcome == :boarded
    and F64(trip.outfit.dropped.last()?.at else 0) > door.foot.x - 100.0
  expect tour.board(connection, trip.outfit, trip.clock) and read_back(tour) == tour
}

test "a tour in just the leotard reads back too" {
  tour = tour_after([Garment.all, [], []])
  expect read_back(tour) == tour
}

type Damage =
  | stranger
  | missing
  | repeated
  | worn_and_lost
  | lost_twice
  | flight_skipped
  | sixth_flight
  | before_the_entrance
  | past_the_plane
  | too_late
  | no_time
  | too_wide

test "a damaged tour starts again at Dublin, under its own number" {
  var saved = saved_form(tour_after(thrifty_drops, number: 77))
  match each(Damage.all) {
    :stranger => saved.order[0] = "hat"
    :missing => _ = saved.order.pop()
    :repeated => saved.order.push(copy saved.order[0])
    :worn_and_lost => saved.order.push("tutu")
    :lost_twice => saved.boardings[4].dropped.push(SavedDrop { garment: "tutu", at: 700 })
    :flight_skipped => _ = saved.boardings.remove(1)
    :sixth_flight => saved.boardings.push(copy saved.boardings[4])
    :before_the_entrance => saved.boardings[0].dropped[0].at = -1
    :past_the_plane => saved.boardings[0].dropped[0].at = 30_000
    :too_late => saved.boardings[2].seconds = 80.0
    :no_time => saved.boardings[2].seconds = 0.0
    :too_wide => saved = saved_form(tour_after([[:tee]], number: 77))
  }

  expect restore(saved) == Tour(77, restarts: 1)
}

test "a tour with a damaged number or count starts again too, and can be restarted" {
  saved = saved_form(tour_after(thrifty_drops[..2], number: 77))
  wrong = each(-1, 10_000_000_000, Int.max_value())
  expect restore(SavedTour { ..saved, number: wrong }) == Tour(1, restarts: 1)
  expect restore(SavedTour { ..saved, restarts: wrong }).restarted(5) == Tour(5, restarts: 2)
}
