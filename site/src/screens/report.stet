// The boarding photo, and where everything ended up.
import ../art/clothes { GarmentIcon }
import ../art/photo { Photo }
import ../ending { Ending }
import ../game
import ../trip { Trip }
import ../verdict { caption, headline, hint, reckoning, stars_shown }
import ./album { Album }
import ./kept { Kept }
import ./lost_property { LostProperty, Visit, visits_of }
import ./messages { Messages }
import ./stars { Stars }

pub view Report(trip: Trip, ending: Ending) {
  <div class="report" class.home={ending is :home(_)}>
    <Photos trip={trip} ending={ending}/>
    <div class="findings">
      <Messages/>
      <header>
        <h1 tabindex="-1" autofocus>
          {headline(trip, ending)}
          if stars_shown(trip, ending) is some(count) { " " <Stars count={count}/> }
        </h1>
        <p class="reckoning">{reckoning(trip, ending)}</p>
        if hint(trip, ending) is some(words) { <p class="hint">{words}</p> }
        <div class="row"><WaysOn ending={ending}/></div>
      </header>
      <Belongings trip={trip} ending={ending}/>
    </div>
  </div>
}

view Photos(trip: Trip, ending: Ending) {
  match ending {
    :caught_flight(flight) => <Polaroid trip={trip} words={caption(trip, flight.city)}/>
    :caught_connection(_, next) => <Polaroid trip={trip} words={caption(trip, next.city)}/>
    :home(tour) => <div class="photos"><Stamp/><Album tour={tour}/></div>
    :tour_moved_on if trip.outcome == :boarded => <Polaroid
      trip={trip}
      words="This one doesn't count."
    />
    :missed_flight | :missed_connection(_) | :tour_moved_on => <EmptySeat/>
  }
}

view Polaroid(trip: Trip, words: Str) {
  live worn = trip.outfit.worn
  live layers = @worn.size.with_noun("layer", "layers")

  <figure>
    <Stamp/>
    <Photo worn={@worn} label="Boarding photo: the traveler in {@layers}"/>
    <div class="stickers">
      for garment in @worn { <GarmentIcon garment={garment}/> }
    </div>
    <figcaption>
      {words}
      <small>"{trip.outfit.width()} cm wide · boarded in {trip.clock.to_fixed(1)} s"</small>
    </figcaption>
  </figure>
}

view EmptySeat() {
  <figure>
    <Photo worn={none} label="Boarding photo: an empty seat"/>
    <figcaption>"Wish you were here."</figcaption>
  </figure>
}

view Stamp() {
  if game.is_new_best { <p class="stamp">"Your best yet"</p> }
}

view WaysOn(ending: Ending) {
  match ending {
    :caught_flight(flight) => {
      <TryAgain/>
      if flight.next() is some(next) {
        <button class="other" on.click={game.dress_for(:single(next))}>"On to {next.city}"</button>
      }
    }
    :missed_flight | :missed_connection(_) => <TryAgain/>
    :caught_connection(_, next) => <DressAgain label="On to {next.city}"/>
    :home(_) => <DressAgain label="Back to the flights"/>
    :tour_moved_on => <DressAgain label="Back to the tour"/>
  }
}

view TryAgain() {
  <DressAgain label="Change the order"/>
  <button class="other" on.click={game.start_again()}>"Run it again"</button>
}

view DressAgain(label: Str) {
  <button class="go" on.click={game.dress_again()}>{label}</button>
}

view Belongings(trip: Trip, ending: Ending) {
  live is_aboard = trip.outcome == :boarded

  match ending {
    :caught_flight(_) | :missed_flight => {
      <LostProperty visits={[Visit { terminal: trip.terminal, outfit: trip.outfit }]}/>
      <Kept worn={trip.outfit.worn} is_aboard={@is_aboard}/>
    }
    // These go by the tour, so a missed flight's drops are back on her.
    :caught_connection(tour, _) | :missed_connection(tour) | :home(tour) => {
      <LostProperty visits={visits_of(tour)}/>
      <Kept worn={tour.packing.layers} is_aboard={@is_aboard}/>
    }
    :tour_moved_on => {}
  }
}
