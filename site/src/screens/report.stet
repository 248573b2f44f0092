// The boarding photo, and where everything ended up.
import ../art/clothes { GarmentIcon }
import ../art/photo { Photo }
import ../flights { Flight }
import ../game
import ../garments { total_price }
import ../trip { Trip }
import ../verdict { headline, hint, reckoning }
import ./lost_property { LostProperty }
import ./stars { Stars }

pub view Report(trip: Trip, flight: Flight) {
  <div class="report">
    <Polaroid trip={trip} flight={flight}/>
    <div class="findings">
      <header>
        <h1 tabindex="-1" autofocus>{headline(trip)} " " <Stars count={trip.stars()}/></h1>
        <p class="reckoning">{reckoning(trip)}</p>
        if trip.stars() < 3 { <p class="hint">{hint(trip)}</p> }
        <div class="row">
          <button class="go" on.click={game.dress_again()}>"Change the order"</button>
          <button class="other" on.click={game.start_again()}>"Run it again"</button>
          if trip.outcome == :boarded and flight.next() is some(next) {
            <button class="other" on.click={game.dress_for(:single(next))}>
              "On to {next.city}"
            </button>
          }
        </div>
      </header>
      <LostProperty terminal={trip.terminal} dropped={trip.outfit.dropped}/>
      <Kept trip={trip}/>
    </div>
  </div>
}

view Polaroid(trip: Trip, flight: Flight) {
  live worn = trip.outfit.worn
  live layers = @worn.size.with_noun("layer", "layers")

  <figure>
    if game.is_new_best { <p class="stamp">"Your best yet"</p> }
    if trip.outcome == :boarded {
      <Photo worn={@worn} label="Boarding photo: the traveler in {@layers}"/>
      <div class="stickers">
        for garment in @worn { <GarmentIcon garment={garment}/> }
      </div>
      <figcaption>
        "Off to {flight.city} in {@layers}!"
        <small>"{trip.outfit.width()} cm wide · boarded in {trip.clock.to_fixed(1)} s"</small>
      </figcaption>
    } else {
      <Photo worn={none} label="Boarding photo: an empty seat"/>
      <figcaption>"Wish you were here."</figcaption>
    }
  </figure>
}

view Kept(trip: Trip) {
  live worn = trip.outfit.worn

  <section class="panel kept">
    <hgroup>
      <h2>
        if trip.outcome == :boarded { "On the plane" } else { "Still wearing" }
      </h2>
      <p>
        "{@worn.size.with_noun("garment", "garments")}, worth ${total_price(@worn).with_commas()}"
      </p>
    </hgroup>
    if @worn.is_empty() { <p>"Just the leotard."</p> }
    <ul>
      for garment in @worn { <li><GarmentIcon garment={garment}/>{garment.label}</li> }
    </ul>
  </section>
}
