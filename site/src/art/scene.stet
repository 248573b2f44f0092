// The terminal from the side, in centimeters, with the camera at the origin.
import ../camera { Camera, essential_height }
import ../outfit { Drop }
import ../pose { Pose }
import ../score { dollars }
import ../terminal { Stretch }
import ../trip { Trip }
import ./backdrop { Backdrop }
import ./bundle { Weaves }
import ./clothes { Flat }
import ./doorway { Arch, Cabin }
import ./fixtures { Behind, InFront }
import ./traveler { Traveler }

// The picture shrinks to fit, but not below this many pixels to a centimeter, unless she herself
// wouldn't fit. What's left over is cut off at the bottom, so she comes before the floor.
const least_scale = 0.2

// It fits the camera's view into the space that it's given, and spills over the rest of the window.
pub view Scene(trip: Trip, camera: Camera, pose: Pose) {
  live center = camera.center()
  live height = camera.height()

  // The view box is the least that's shown. A window of another shape sees past it, up to this far.
  live sight = max(2200.0, 3.0 * @height)
  live position = trip.body.position
  live worn = trip.outfit.worn
  live doorways = trip.terminal.doorways()
  live in_sight = trip.terminal.stretches.filter(
    stretch => stretch.start.x < camera.x + @sight and stretch.end().x > camera.x - @sight
  )

  <svg class="outdoors" viewBox="-400 -750 1200 1040" aria-hidden="true">
    <Backdrop booking={trip.booking} camera={@center}/>
  </svg>
  <svg
    class="scene"
    viewBox="-400 {-@height / 2.0} 1200 {@height}"
    style.min-height="min({least_scale * @height}px, {100.0 * @height / essential_height}%)"
    role="img"
    aria-label="The terminal"
  >
    <Weaves/>
    <g transform="translate({-@center.x} {-@center.y})">
      for stretch in @in_sight key "{stretch.start.x}" {
        <g transform={placement(stretch)}><Behind kind={stretch.kind} name={stretch.name}/></g>
      }
      if @doorways.last() is some(door) { <Cabin doorway={door}/> }
      for drop in trip.outfit.dropped key drop.garment {
        <Litter drop={drop} floor={trip.terminal.floor_at(F64(drop.at), trip.clock)}/>
      }
      <g class="her" transform="translate({@position.x} {@position.y})">
        <Traveler worn={@worn} pose={pose}/>
      </g>
      for stretch in @in_sight key "{stretch.start.x}" {
        <Floor
          stretch={stretch}
          sight={@sight}
          clock={if stretch.kind == :elevator { trip.clock } else { 0.0 }}
        />
      }
      for i, doorway in @doorways key i {
        <Arch doorway={doorway} fits={trip.outfit.width() <= doorway.opening}/>
      }
    </g>
  </svg>
}

view Litter(drop: Drop, floor: F64) {
  <g class="litter" transform="translate({drop.at} {floor})">
    <g class="falling">
      <g transform="translate(0 -20) scale(3.6 1.5) rotate({drop.at % 50 - 25})">
        <Flat garment={drop.garment}/>
      </g>
    </g>
    <text class="price" text-anchor="middle">"−{dollars(drop.garment.price)}"</text>
  </g>
}

fn placement(stretch: Stretch) -> Text { "translate({stretch.start.x} {stretch.start.y})" }

view Floor(stretch: Stretch, sight: F64, clock: F64) {
  // The floor runs on past each end of the terminal, and otherwise overlaps the next one a little.
  live left = stretch.start.x - (if stretch.kind == :check_in { sight } else { 0.0 })
  live right = stretch.end().x + (if stretch.kind == :gate { sight } else { 3.0 })
  live corners = stretch.outline(clock).map(corner => "{corner.x} {corner.y}").join(" ")
  live top = "M{@left} {stretch.start.y} {@corners}H{@right}"

  <path d="{@top}v4000H{@left}Z" fill="#303a66"/>
  <path
    d={@top}
    transform="translate(0 6)"
    fill="none"
    stroke={if stretch.kind == :corridor { "#9fe3f5" } else { "#6976ad" }}
    stroke-width="12"
  />
  <g transform={placement(stretch)}><InFront kind={stretch.kind} clock={clock}/></g>
}
