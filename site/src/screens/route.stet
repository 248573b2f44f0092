// The way to the gate, and what each doorway will take.
import ../airports { Airport }
import ../art/clothes { FabricTag }
import ../booking { Booking }
import ../closet
import ../garments { total_price }
import ../outfit { peels_to_fit }
import ../records { Record }
import ../routes { route_of, squeeze }
import ../score { dollars }
import ../terminal { Kind, Stretch }

pub view Route(booking: Booking) {
  <section class="panel route">
    <hgroup>
      match booking {
        :single(flight) => {
          <h2>"The way to {flight.city}"</h2>
          <p>
            "Board within {flight.seconds} seconds. For three stars, drop less than the {dollars(flight.fee)} fee."
          </p>
        }
        :connecting(connection) => {
          <h2>"The way through {connection.airport.city}"</h2>
          <p>
            "Board within {booking.seconds()} seconds. What she leaves behind stays lost. For three stars, drop less than the {dollars(booking.fee())} fee on the whole tour."
          </p>
        }
      }
      <Best record={records.best(booking.journey())}/>
    </hgroup>
    <ol>
      for i, stretch in booking.terminal(closet.packing).stretches[1..] key i {
        <Stop stretch={stretch}/>
      }
    </ol>
    if booking is :connecting(connection) and connection.airport.next() is some(next) {
      <div class="ahead">
        <h3>"Still to come"</h3>
        for airport in Airport.all[Int(next)..] {
          <Preview airport={airport} route={route_of(connection.number, airport)}/>
        }
      </div>
    }
  </section>
}

// A later route shows the fabrics that it needs, and opens to show its stretches. Its doorways have
// no widths yet.
view Preview(airport: Airport, route: [Kind]) {
  <details>
    <summary>
      <b>{airport.city}</b>
      <span class="needs">
        for i, fabric in route.filter_map(kind => kind.suits) key i {
          <span class="fabric fabric-{fabric.name}">{fabric.label}</span>
        }
      </span>
    </summary>
    <dl>
      for kind in route {
        <dt>{airport.name_of(kind)}</dt>
        <dd>
          if squeeze(kind) is some(less) {
            "{less} cm under her arrival width"
          } else {
            "{kind.name}"
          }
          if kind.suits is some(fabric) { " · {fabric.label} {fabric.knack}" }
        </dd>
      }
    </dl>
  </details>
}

pub view Best(record: Record?) {
  best = record else return

  <p class="best">
    "Your best: {dollars(best.lost_value)} dropped, in {best.seconds.to_fixed(1)} s."
  </p>
}

view Stop(stretch: Stretch) {
  <li class.doorway={stretch.opening is not none}>
    <b>{stretch.name}</b>
    if stretch.opening is some(opening) {
      peels = peels_to_fit(closet.packing.layers, opening)
      <span class="fabric opening">"{opening} cm"</span>
      layers = if peels == 1 { "layer" } else { "{peels} layers" }
      <small class="forecast" class.fits={peels == 0}>
        if peels == 0 {
          "She fits."
        } else {
          "To fit, her first {layers} must go: {dollars(total_price(closet.packing.layers[..peels]))}."
        }
      </small>
    } else {
      if stretch.kind.suits is some(fabric) { <FabricTag fabric={fabric}/> }
      <small>{stretch.kind.advice}</small>
    }
  </li>
}
