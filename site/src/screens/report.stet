// The boarding photo, and where everything ended up.
import ../art/clothes { GarmentIcon }
import ../art/photo { Photo }
import ../flights { Flight }
import ../game
import ../tour { Tour }
import ../trip { Trip }
import ../verdict { caption, headline, hint, moved_on, reckoning, tour_headline, tour_reckoning }
import ./album { Album }
import ./kept { Kept }
import ./lost_property { LostProperty, Visit, visits_of }
import ./messages { Messages }
import ./stars { Stars }

pub view Report(trip: Trip) {
  live is_home = game.tour is some(tour) and tour.is_home()

  <div class="report" class.home={@is_home}>
    if @is_home and game.tour is some(tour) {
      <div class="photos"><Stamp/><Album tour={tour}/></div>
    } else {
      <Polaroid trip={trip}/>
    }
    <div class="findings">
      <Messages/>
      if trip.booking is :single(flight) {
        <FlightFindings trip={trip} flight={flight}/>
      } else if game.tour is some(tour) {
        <TourFindings trip={trip} tour={tour}/>
      } else {
        <header>
          <h1 tabindex="-1" autofocus>{moved_on}</h1>
          <p class="reckoning">"So this run changes nothing."</p>
          <div class="row">
            <button class="go" on.click={game.dress_again()}>"Back to the tour"</button>
          </div>
        </header>
      }
    </div>
  </div>
}

view FlightFindings(trip: Trip, flight: Flight) {
  <header>
    <h1 tabindex="-1" autofocus>{headline(trip)} " " <Stars count={trip.stars()}/></h1>
    <p class="reckoning">{reckoning(trip)}</p>
    if trip.stars() < 3 { <p class="hint">{hint(trip)}</p> }
    <div class="row">
      <TryAgain/>
      if trip.outcome == :boarded and flight.next() is some(next) {
        <button class="other" on.click={game.dress_for(:single(next))}>"On to {next.city}"</button>
      }
    </div>
  </header>
  <LostProperty visits={[Visit { terminal: trip.terminal, outfit: trip.outfit }]}/>
  <Kept worn={trip.outfit.worn} is_aboard={trip.outcome == :boarded}/>
}

// Its lists go by the tour, so a missed flight's drops are back on her.
view TourFindings(trip: Trip, tour: Tour) {
  <header>
    <h1 tabindex="-1" autofocus>
      {tour_headline(trip, tour)}
      if tour.is_home() { " " <Stars count={tour.stars()}/> }
    </h1>
    <p class="reckoning">{tour_reckoning(trip, tour)}</p>
    if trip.outcome != :boarded {
      <p class="hint">{hint(trip)}</p>
      <div class="row"><TryAgain/></div>
    } else {
      <div class="row">
        <button class="go" on.click={game.dress_again()}>
          if tour.connection() is some(next) {
            "On to {next.airport.city}"
          } else {
            "Back to the flights"
          }
        </button>
      </div>
    }
  </header>
  <LostProperty visits={visits_of(tour)}/>
  <Kept worn={tour.packing.layers} is_aboard={trip.outcome == :boarded}/>
}

view TryAgain() {
  <button class="go" on.click={game.dress_again()}>"Change the order"</button>
  <button class="other" on.click={game.start_again()}>"Run it again"</button>
}

view Stamp() {
  if game.is_new_best { <p class="stamp">"Your best yet"</p> }
}

view Polaroid(trip: Trip) {
  live worn = trip.outfit.worn
  live layers = @worn.size.with_noun("layer", "layers")

  <figure>
    <Stamp/>
    if trip.outcome == :boarded {
      <Photo worn={@worn} label="Boarding photo: the traveler in {@layers}"/>
      <div class="stickers">
        for garment in @worn { <GarmentIcon garment={garment}/> }
      </div>
      <figcaption>
        if trip.booking is :connecting(_) and game.tour is none {
          "This one doesn't count."
        } else {
          "{caption(trip.booking, @worn.size)}"
        }
        <small>"{trip.outfit.width()} cm wide · boarded in {trip.clock.to_fixed(1)} s"</small>
      </figcaption>
    } else {
      <Photo worn={none} label="Boarding photo: an empty seat"/>
      <figcaption>"Wish you were here."</figcaption>
    }
  </figure>
}
