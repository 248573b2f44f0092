// Every dropped garment, on a map of the route and in a table.
import fields
import extra/data_table

import ../airports { Airport }
import ../art/clothes { Flat }
import ../outfit { Drop, Outfit }
import ../score { dollars }
import ../terminal { Terminal }
import ../tour { Tour }
import ../verdict { place_of }

// One terminal, and her `outfit` at the end of it. Only a tour's has an `airport`.
pub data Visit { airport: Airport? = none, terminal: Terminal, outfit: Outfit }

pub fn visits_of(tour: Tour) -> List<Visit> {
  tour.boardings.map(boarding => Visit {
    airport: boarding.airport,
    terminal: tour.terminal_for(boarding),
    outfit: boarding.outfit,
  })
}

// `meters` puts the places in order, as if each airport began a kilometer after the last.
pub data Item { garment: Text, place: Text, meters: Int, price: Int }
pub Item is fields.Fields

fn item_for(drop: Drop, visit: Visit) -> Item {
  spot = "{place_of(drop, visit.terminal)}, {drop.at / 100} m"
  Item {
    garment: drop.garment.label,
    place: if visit.airport is some(airport) { "{airport.city}: {spot}" } else { spot },
    meters: 1000 * (visit.airport.map(airport => Int(airport)) else 0) + drop.at / 100,
    price: drop.garment.price,
  }
}

pub view LostProperty(visits: [Visit]) {
  // One page has room for everything that she owns.
  var query = data_table.Query { page_size: 30 }

  live items = visits.flat_map(visit => visit.outfit.dropped.map(drop => item_for(drop, visit)))
  live lost_value = visits.sum(visit => visit.outfit.lost_value())
  live columns = [
    data_table.column("garment", "Garment"),
    data_table.column("meters", "Dropped at"),
    data_table.column("price", "Worth", numeric: true),
  ]
  live table =
    data_table.table(@items, item => item.garment, @columns, @query, on.query: @query = value)

  <section class="panel lost-property">
    <hgroup>
      <h2>"Lost property"</h2>
      <p>"{@items.size.with_noun("garment", "garments")}, worth {dollars(@lost_value)}"</p>
    </hgroup>
    <div class="maps">
      for i, visit in visits key i {
        <div>
          <RouteMap terminal={visit.terminal} dropped={visit.outfit.dropped}/>
          if visit.airport is some(airport) {
            <h3>"{airport.city}: {dollars(visit.outfit.lost_value())}"</h3>
          }
        </div>
      }
    </div>
    <data_table.Table
      table={@table}
      label="Lost property"
      empty="She didn't drop a thing."
      cards={false}
    >
      view cell(item, field) {
        match field {
          "meters" => "{item.place}"
          "price" => "{dollars(item.price)}"
          else => "{@table.cell_text(item, field)}"
        }
      }
    </data_table.Table>
  </section>
}

// The map is 1,000 units wide, and shows a meter of height as four.
const height_scale = 0.04

view RouteMap(terminal: Terminal, dropped: [Drop]) {
  live scale = 1000.0 / terminal.finish()
  live corners = terminal.stretches
    .flat_map(stretch => stretch.outline(0.0))
    .filter(corner => corner.x <= terminal.finish())
  live floor = @corners.map(corner => "{corner.x * @scale} {corner.y * height_scale}").join(" ")
  live highest = @corners.map(corner => corner.y * height_scale).min() else 0.0
  live top = min(-100.0, @highest - 60.0)
    - 14.0 * F64(
      (List.filled_by(dropped.size, i => neighbors_before(dropped, i, @scale)).max() else 0)
    )

  <svg
    viewBox="-20 {@top} 1040 {50.0 - @top}"
    role="img"
    aria-label="Where each garment was dropped"
  >
    <path d="M{@floor}H1000V50H0Z" fill="#303a66"/>
    for i, drop in dropped key drop.garment {
      ground = terminal.floor_at(F64(drop.at), 0.0) * height_scale
      y = ground - 32.0 - 14.0 * F64(neighbors_before(dropped, i, @scale))
      <g class="pin" transform="translate({(F64(drop.at) * @scale).round()} {y})">
        <path d="M0 0V{ground - y}" stroke="#b8322a" stroke-width="2"/>
        <Flat garment={drop.garment}/>
      </g>
    }
  </svg>
}

// Garments that fell close together are drawn in a pile.
fn neighbors_before(dropped: [Drop], index: Size, scale: F64) -> Size {
  dropped[..index].count(other => F64((other.at - dropped[index].at).abs()) * scale < 25.0)
}
