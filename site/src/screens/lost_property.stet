// Every dropped garment, on a map of the route and in a table.
import fields
import extra/data_table

import ../art/clothes { Flat }
import ../outfit { Drop }
import ../terminal { Terminal }
import ../verdict { place_of }

pub data Item { garment: Text, place: Text, meters: Int, price: Int }
pub Item is fields.Fields

pub view LostProperty(terminal: Terminal, dropped: [Drop]) {
  // One page has room for everything that she owns.
  var query = data_table.Query { page_size: 30 }

  live items = dropped.map(drop => Item {
    garment: drop.garment.label,
    place: place_of(drop, terminal),
    meters: drop.at / 100,
    price: drop.garment.price,
  })

  live columns = [
    data_table.column("garment", "Garment"),
    data_table.column("meters", "Dropped at"),
    data_table.column("price", "Worth", numeric: true),
  ]
  live table =
    data_table.table(@items, item => item.garment, @columns, @query, on.query: @query = value)

  <section class="panel lost-property">
    <hgroup>
      <h2>"Lost property"</h2>
      <p>
        "{dropped.size.with_noun("garment", "garments")}, worth ${@items.sum(item => item.price).with_commas()}"
      </p>
    </hgroup>
    <RouteMap terminal={terminal} dropped={dropped}/>
    <data_table.Table
      table={@table}
      label="Lost property"
      empty="She didn't drop a thing."
      cards={false}
    >
      view cell(item, field) {
        match field {
          "meters" => "{item.place}, {item.meters} m"
          "price" => "${item.price}"
          else => "{@table.cell_text(item, field)}"
        }
      }
    </data_table.Table>
  </section>
}

// The map is 1,000 units wide, and shows a meter of height as four.
const height_scale = 0.04

view RouteMap(terminal: Terminal, dropped: [Drop]) {
  live scale = 1000.0 / terminal.finish()
  live corners = terminal.stretches
    .flat_map(stretch => stretch.outline(0.0))
    .filter(corner => corner.x <= terminal.finish())
  live floor = @corners.map(corner => "{corner.x * @scale} {corner.y * height_scale}").join(" ")
  live top = -100.0
    - 14.0 * F64(
      (List.filled_by(dropped.size, i => neighbors_before(dropped, i, @scale)).max() else 0)
    )

  <svg
    viewBox="-20 {@top} 1040 {50.0 - @top}"
    role="img"
    aria-label="Where each garment was dropped"
  >
    <path d="M{@floor}H1000V50H0Z" fill="#303a66"/>
    for i, drop in dropped key drop.garment {
      ground = terminal.floor_at(F64(drop.at), 0.0) * height_scale
      y = ground - 32.0 - 14.0 * F64(neighbors_before(dropped, i, @scale))
      <g class="pin" transform="translate({(F64(drop.at) * @scale).round()} {y})">
        <path d="M0 0V{ground - y}" stroke="#b8322a" stroke-width="2"/>
        <Flat garment={drop.garment}/>
      </g>
    }
  </svg>
}

// Garments that fell close together are drawn in a pile.
fn neighbors_before(dropped: [Drop], index: Size, scale: F64) -> Size {
  dropped[..index].count(other => F64((other.at - dropped[index].at).abs()) * scale < 25.0)
}
