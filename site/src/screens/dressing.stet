// The first screen, where the player picks a flight and an order.
import widgets/tabs

import ../art/clothes { FabricTag }
import ../closet
import ../flights { Flight }
import ../game
import ../garments { total_price }
import ../outfit { peels_to_fit }
import ../records
import ../terminal { Stretch }
import ./layers { Layers }
import ./mirror { Mirror }
import ./stars { Stars }

pub view Dressing() {
  <div class="dressing">
    <header>
      <hgroup>
        <h1>"Wearing the " <em>"Whole Suitcase"</em></h1>
        <p>"She won't pay the baggage fee, so she has put on all thirty things she owns."</p>
      </hgroup>
      <tabs.Tabs
        id="flights"
        class="flights"
        aria-label="Flight"
        items={Flight.all}
        selected={closet.flight}
        on.select={closet.choose(value)}
      >
        view label(flight) { <FlightTile flight={flight}/> }
      </tabs.Tabs>
    </header>
    <tabs.Panel id="flights" class="plan">
      <Mirror layers={closet.packing.layers}>
        <button class="go" on.click={game.start(:single(closet.flight), closet.packing)}>
          "Run for the gate"
        </button>
      </Mirror>
      <Route/>
      <Layers doorways={closet.flight.terminal().doorways()}/>
    </tabs.Panel>
  </div>
}

view FlightTile(flight: Flight) {
  <span class="flight">
    <small><span class="wide-only">"{flight.number} · "</span>{flight.grade}</small>
    <b>{flight.city}</b>
    <Stars count={records.best(flight).map(best => flight.stars(best.lost_value)) else 0}/>
  </span>
}

view Route() {
  <section class="panel route">
    <hgroup>
      <h2>"The way to {closet.flight.city}"</h2>
      <p>
        "Board within {closet.flight.seconds} seconds. For three stars, drop less than the ${closet.flight.fee} fee."
      </p>
      if records.best(closet.flight) is some(best) {
        <p class="best">
          "Your best: ${best.lost_value} dropped, in {best.seconds.to_fixed(1)} s."
        </p>
      }
    </hgroup>
    <ol>
      for i, stretch in closet.flight.terminal().stretches[1..] key i { <Stop stretch={stretch}/> }
    </ol>
  </section>
}

view Stop(stretch: Stretch) {
  <li class.doorway={stretch.opening is not none}>
    <b>{stretch.name}</b>
    if stretch.opening is some(opening) {
      peels = peels_to_fit(closet.packing.layers, opening)
      <span class="fabric opening">"{opening} cm"</span>
      layers = if peels == 1 { "layer" } else { "{peels} layers" }
      <small class="forecast">
        "To fit, her first {layers} must go: ${total_price(closet.packing.layers[..peels])}."
      </small>
    } else {
      if stretch.kind.suits is some(fabric) { <FabricTag fabric={fabric}/> }
      <small>{stretch.kind.advice}</small>
    }
  </li>
}
