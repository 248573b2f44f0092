// A tour's boarding photos together, each as she was then.
import ../art/photo { Photo }
import ../tour { Tour }

pub view Album(tour: Tour) {
  <div class="album">
    for boarding in tour.boardings {
      (city, layers) =
        (boarding.airport.city, boarding.outfit.worn.size.with_noun("layer", "layers"))
      <figure>
        <Photo
          worn={copy boarding.outfit.worn}
          label="Boarding photo at {city}: the traveler in {layers}"
        />
        <figcaption>
          <b>{city}</b>
          <small>"{layers} · {boarding.outfit.width()} cm"</small>
        </figcaption>
      </figure>
    }
  </div>
}
