import ./garments { total_price }
import ./outfit { width_of }
import ./touring { board_without, thrifty_drops, tour_after }

test "she goes round the five airports, and gets her stars only at the end" {
  var tour = Tour(1)
  expect tour.packing.layers.size == 30 and not tour.is_partway()
  for i, city in ["Dublin", "Cairo", "Mumbai", "Tokyo", "Lima"] {
    expect tour.connection()?.airport.city == city and tour.stars() == 0
    board_without(edit tour, thrifty_drops[i])
    expect tour.is_partway() == (i < 4)
  }

  expect tour.boardings.map(boarding => boarding.outfit.width()) == [235, 210, 185, 160, 135]
  expect tour.boardings.map(boarding => boarding.outfit.lost_value()) == [47, 52, 51, 40, 48]
  expect tour.packing.layers.size == 12 and total_price(tour.packing.layers) == 1082
  expect tour.is_home()
    and tour.lost_value() == 238
    and tour.stars() == 3
    and tour.seconds() == 200.0
}

test "a tour's stars go by all that she dropped, right up to each line" {
  (first, last, lost, stars) = each(
    (Garment.tweed, Garment.overalls, 299, 3),
    (Garment.blazer, Garment.denim, 300, 2),
    (Garment.tweed, Garment.overalls, 599, 2),
    (Garment.blazer, Garment.denim, 600, 1),
  )
  more: List<Garment> = if lost > 300 { [:cardigan, :parka, :scarf] } else { [] }
  tour = tour_after([[first], [:gown], more, [], [last]])
  expect tour.lost_value() == lost and tour.stars() == stars
}

test "a run that began before a boarding, a restart or a change of number changes nothing" {
  began = Tour(1)
  var tour = each(
    tour_after([[:duvet, :parka]]),
    began.restarted(1),
    began.restarted(2),
    began.restarted(2).restarted(1),
  )
  before = copy tour
  expect not tour.board(began.connection() else panic("she's home"), Outfit(began.packing), 40.0)
  expect tour == before
}

// Two tabs share a tour, and each may have a run of its own.
type Tab = first | second
type Step = wear(Garment) | set_off(Tab) | peel(Tab, u16) | board(Tab) | fly(Tab) | restart(Bool)

// `changes` counts the boardings and restarts that came before it.
data Run {
  connection: Connection,
  outfit: Outfit,
  changes: Int,
  worn: List<Garment>,
  dropped: List<(Garment, Int)> = [],
}

test "whatever two tabs do, a tour agrees with plain lists of what's worn and lost" (
  steps: List<Step>,
) {
  var tour = Tour(1), runs = Map<Tab, Run>()
  var worn = copy tour.packing.layers, listed = List<List<(Garment, Int)>>(), changes = 0
  for step in steps.flat_map(spelled_out) {
    match step {
      :wear(garment) => {
        tour.reorder([garment])
        worn = worn.filter(other => other == garment) + worn.filter(other => other != garment)
      }
      :set_off(tab) => if tour.connection() is some(connection) {
        runs[tab] = Run { connection, outfit: Outfit(tour.packing), changes, worn }
      }
      :peel(tab, at) => if edit runs.get(tab) is some(run) and not run.worn.is_empty() {
        _ = run.outfit.peel(at)
        run.dropped.push((run.worn.remove(0), Int(at)))
      }
      :board(tab) => if runs.swap_remove(tab) is some(run) {
        expect tour.board(run.connection, run.outfit, 40.0) == (run.changes == changes)
        if run.changes == changes {
          worn = run.worn
          listed.push(run.dropped)
          changes += 1
        }
      }
      :restart(keeps_number) => {
        tour = tour.restarted(if keeps_number { tour.number } else { 3 - tour.number })
        (worn, listed) = (Tour(tour.number).packing.layers, [])
        changes += 1
      }
      :fly(_) => panic("it's been spelled out")
    }

    expect tour.packing.layers == worn and tour.is_home() == (listed.size == 5)
    expect tour.boardings.map(
      boarding => boarding.outfit.dropped.map(drop => (drop.garment, drop.at))
    ) == listed
    expect worn.size + listed.sum(dropped => dropped.size) == 30
  }
}

fn spelled_out(step: Step) -> List<Step> {
  if step is :fly(tab) { [:set_off(tab), :peel(tab, 700), :board(tab)] } else { [step] }
}
