// The terminal from the side, in centimeters, with the camera at the origin.
import ../pose { Pose }
import ../terminal { Stretch }
import ../trip { Trip }
import ../vector { Vector }
import ./bundle { Weaves }
import ./traveler { Traveler }

// The view box is the least that's shown. A window of another shape sees past it, up to this far.
const sight = 2200.0

pub view Scene(trip: Trip, camera: Vector, pose: Pose) {
  live position = trip.body.position
  live in_sight = trip.terminal.stretches.filter(
    stretch => stretch.start.x < camera.x + sight and stretch.end().x > camera.x - sight
  )

  <svg class="scene" viewBox="-400 -720 1200 1060" role="img" aria-label="The terminal">
    <Weaves/>
    <g transform="translate({-camera.x} {-camera.y})">
      <g class="her" transform="translate({@position.x} {@position.y})">
        <Traveler worn={trip.outfit.worn} pose={pose}/>
      </g>
      for stretch in @in_sight key "{stretch.start.x}" {
        <Floor stretch={stretch} clock={if stretch.kind == :elevator { trip.clock } else { 0.0 }}/>
      }
    </g>
  </svg>
}

view Floor(stretch: Stretch, clock: F64) {
  live top = stretch.outline(clock).map(corner => "{corner.x} {corner.y}").join(" ")

  <path d="M{@top}h2v4000H{stretch.start.x}Z" fill="#303a66"/>
}
