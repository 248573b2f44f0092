// The first screen, where the player picks a flight and an order.
import widgets/tabs

import ../closet
import ../flights { Flight }
import ../game
import ../logbook
import ../records
import ../tour { Tour }
import ../verdict { homecoming }
import ./album { Album }
import ./kept { Kept }
import ./layers { Layers }
import ./lost_property { LostProperty, visits_of }
import ./messages { Messages }
import ./mirror { Mirror }
import ./route { Best, Route }
import ./stars { Stars }
import ./tour_desk { TourDesk }

pub view Dressing() {
  <div class="dressing">
    <header>
      <hgroup>
        <h1>"Wearing the " <em>"Whole Suitcase"</em></h1>
        <p>"She won't pay the baggage fee, so she has put on all thirty things she owns."</p>
      </hgroup>
      <tabs.Tabs
        id="flights"
        class="flights"
        aria-label="Flight"
        items={closet.tiles}
        selected={closet.tile}
        on.select={closet.choose(value)}
      >
        view label(tile) {
          if tile is :single(flight) { <FlightTile flight={flight}/> } else { <TourTile/> }
        }
      </tabs.Tabs>
    </header>
    <tabs.Panel id="flights" class="plan">
      if closet.tile == :tour { <TourDesk/> }
      if closet.booking is some(booking) {
        <Mirror layers={closet.packing.layers}>
          <div class="way-out">
            <Messages/>
            <button class="go" on.click={game.start(booking, closet.packing)}>
              "Run for the gate"
            </button>
          </div>
        </Mirror>
        <Route booking={booking}/>
        <Layers booking={booking}/>
      } else {
        <AtHome tour={logbook.tour}/>
      }
    </tabs.Panel>
  </div>
}

view FlightTile(flight: Flight) {
  <span class="flight">
    <small><span class="wide-only">"{flight.number} · "</span>{flight.grade}</small>
    <b>{flight.city}</b>
    <Stars count={records.best_stars(:single(flight))}/>
  </span>
}

view TourTile() {
  <span class="flight">
    <small>"No. {logbook.tour.number} · Five flights"</small>
    <b>"World tour"</b>
    <Stars count={records.best_stars(:tour(logbook.tour.number))}/>
  </span>
}

view AtHome(tour: Tour) {
  <div class="at-home">
    <Messages/>
    <section class="panel">
      <hgroup>
        <h2>"Home again " <Stars count={tour.stars()}/></h2>
        <p>"{homecoming(tour)}"</p>
        <Best record={records.best(:tour(tour.number))}/>
      </hgroup>
    </section>
    <Album tour={tour}/>
    <LostProperty visits={visits_of(tour)}/>
    <Kept worn={tour.packing.layers} is_aboard={false}/>
  </div>
}
