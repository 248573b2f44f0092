// How a ball of clothes moves. This sees only her radius and her handling, so no inner layer can
// affect her grip or her bounce.
import ./handling { Handling }
import ./terminal { Doorway, Edge, Terminal }
import ./vector { Vector, approach, point }

pub const gravity = 1800.0
const air_drag = 120.0
const glide_speed = 680.0
const glide_fall_speed = 115.0
const updraft_speed = 260.0
const scrape_speed = 320.0
const crowd_speed = 190.0

// She counts as touching whatever is this close.
const touch_margin = 4.0

// A softer landing than this doesn't bounce, so that she comes to rest.
const least_bounce = 150.0

// She can still hop for this long after running off an edge.
const edge_grace = 0.1

// Hops are at least this far apart, which is longer than a tap on Hop lasts.
const hop_interval = 0.25

// She won't hop this close to a doorway, where she'd only hit her head.
const doorway_margin = 100.0

// `steer` runs from -1, back to the entrance, to 1, toward the gate.
pub data Controls { steer: F64 = 0.0, hop: Bool = false }

// The surface that she's standing on, or clinging to.
pub data Footing { normal: Vector, belt: F64 }

// What she's wearing, and where and when she is.
pub data Setting { terminal: read Terminal, handling: Handling, radius: F64, clock: F64 }

// `springboard` is the last surface that she stood on or bounced off, `seconds_aloft` ago.
// `impact` is the speed of her hardest knock in the latest step.
pub data Body {
  position: Vector,
  velocity: Vector = Vector {},
  footing: Footing? = none,
  springboard: Footing = Footing { normal: Vector { y: -1.0 }, belt: 0.0 },
  seconds_aloft: F64 = 0.0,
  seconds_since_hop: F64 = hop_interval,
  impact: F64 = 0.0,
}

// Moves her on by `seconds`, which has to be short. Returns true if she hopped.
pub fn Body.step(edit self, setting: Setting, controls: Controls, seconds: F64) -> Bool {
  if @footing is some(footing) and not @is_lifted(setting) {
    @run(footing, setting.handling, controls.steer, seconds)
  } else {
    @fly(setting, controls.steer, seconds)
  }

  hops = controls.hop and @can_hop(setting)
  if hops { @hop(setting.handling, controls.steer) }
  if setting.terminal.is_in_crowd(@feet(setting)) {
    @velocity.x =
      approach(@velocity.x, @velocity.x.clamp(-crowd_speed, crowd_speed), 5000.0 * seconds)
  }

  @position += @velocity * seconds
  @seconds_aloft += seconds
  @seconds_since_hop += seconds
  @meet_terminal(setting, controls.steer)
  hops
}

// What `step` leaves, for claims to name.
pub spec fn Body.after_step(self, setting: Setting, controls: Controls, seconds: F64) -> Body {
  var moved = self
  _ = moved.step(setting, controls, seconds)
  moved
}

// Keeps her against her footing when her radius gets smaller by `loss`.
pub fn Body.shrink(edit self, loss: F64) {
  if @footing is some(footing) { @position -= footing.normal * loss }
}

// Moves her out of whatever she overlaps, now that her radius has grown to the setting's.
pub fn Body.make_room(edit self, setting: Setting) { @meet_terminal(setting, 0.0) }

fn Body.feet(self, setting: Setting) -> Vector { @position + point(0.0, setting.radius) }

fn Body.can_hop(self, setting: Setting) -> Bool {
  @seconds_aloft < edge_grace and @seconds_since_hop >= hop_interval and @has_headroom(setting)
}

fn Body.has_headroom(self, setting: Setting) -> Bool {
  setting.terminal.doorways()
    .all(doorway => (doorway.foot.x - @position.x).abs() > setting.radius + doorway_margin)
}

// Rising air picks a skirt up, even off the floor.
fn Body.is_lifted(self, setting: Setting) -> Bool {
  setting.handling.glides() and setting.terminal.is_in_updraft(@feet(setting))
}

fn Body.run(edit self, footing: Footing, handling: Handling, steer: F64, seconds: F64) {
  forward = footing.normal.turned_clockwise()
  speed = @velocity.along(forward) - footing.belt
  uphill = if handling.clings() { 0.0 } else { max(-forward.y * steer.sign(), 0.0) }
  top_speed = handling.top_speed() * (1.0 - uphill)
  next = if steer != 0.0 and speed * steer.sign() <= top_speed {
    approach(speed, steer * top_speed, handling.traction() * seconds)
  } else {
    approach(speed, 0.0, handling.friction() * seconds)
  }

  // Wool is held against whatever it touches, and feels no slope.
  @velocity = forward * (next + footing.belt)
  if not handling.clings() { @velocity.y += gravity * seconds }
}

fn Body.fly(edit self, setting: Setting, steer: F64, seconds: F64) {
  glides = setting.handling.glides() and setting.terminal.is_drafty(@position.x)
  air_speed = if glides { glide_speed } else { setting.handling.air_speed() }
  if steer != 0.0 and @velocity.x * steer.sign() < air_speed {
    @velocity.x = approach(@velocity.x, steer * air_speed, 800.0 * seconds)
  } else {
    @velocity.x = approach(@velocity.x, 0.0, air_drag * seconds)
  }

  if @is_lifted(setting) {
    @velocity.y = approach(@velocity.y, -updraft_speed, 3000.0 * seconds)
  } else if glides {
    @velocity.y = approach(@velocity.y, glide_fall_speed, gravity * seconds)
  } else {
    @velocity.y += gravity * seconds
  }
}

fn Body.hop(edit self, handling: Handling, steer: F64) {
  least = 0.4 * handling.air_speed()
  if is_wall(@springboard.normal) or @springboard.belt != 0.0 {
    // A wall or a belt throws her off, so hopping is a poor way to climb one.
    @velocity.x += @springboard.normal.x * 400.0
  } else if steer != 0.0 and @velocity.x * steer.sign() < least {
    // She pushes off the way that she's steering, even if a corner has just knocked her back.
    @velocity.x = steer * least
  }

  @velocity.y = min(@velocity.y, -handling.hop_speed())
  @footing = none
  @seconds_aloft = edge_grace
  @seconds_since_hop = 0.0
}

fn Body.meet_terminal(edit self, setting: Setting, steer: F64) {
  @impact = 0.0
  for doorway in setting.terminal.doorways() { @meet_doorway(doorway, setting) }
  if @position.x < setting.radius {
    @push_out(point(1.0, 0.0), setting.radius - @position.x, setting)
  }

  was_clinging = setting.handling.clings() and @footing is not none
  edges = setting.terminal.edges_near(@position.x, setting.radius + touch_margin, setting.clock)
  @meet_floor(edges, setting)
  @footing = none
  touch = @find_footing(edges, setting, steer) else return

  // She hasn't landed if she's about to hit the floor, or is on her way up from it.
  if was_clinging or @velocity.along(touch.normal).abs() < least_bounce {
    @touch_down(touch)
    @footing = @springboard
    @close_gap(touch, edges, setting.radius)
  }
}

// Pulls her against her footing, unless that would sink her into something else.
fn Body.close_gap(edit self, footing: Touch, edges: [Edge], radius: F64) {
  pulled = Body { ..self, position: @position - footing.normal * footing.gap }
  if edges.all(edge => pulled.touch(edge, radius).gap > -0.001) { @position = pulled.position }
}

// How she lies against an edge. `gap` is negative if she overlaps it.
data Touch { normal: Vector, gap: F64, belt: F64 }

fn Body.touch(self, edge: Edge, radius: F64) -> Touch {
  span = edge.to - edge.from
  share = (@position - edge.from).along(span) / max(span.along(span), 0.001)
  away = @position - (edge.from + span * share.clamp(0.0, 1.0))
  Touch { normal: away / max(away.length(), 0.001), gap: away.length() - radius, belt: edge.belt }
}

fn Body.touch_down(edit self, touch: Touch) {
  @springboard = Footing { normal: touch.normal, belt: touch.belt }
  @seconds_aloft = 0.0
}

// The deepest overlap goes first, so that the seam between two level edges can't trip her.
fn Body.meet_floor(edit self, edges: [Edge], setting: Setting) {
  for _ in 0..3 {
    deepest = edges.map(edge => @touch(edge, setting.radius)).min_by(touch => touch.gap) else return
    if deepest.gap >= 0.0 { return }
    @push_out(deepest.normal, -deepest.gap, setting)

    // A bounce is too brief to be a footing, but she can hop off it.
    if not is_wall(deepest.normal) { @touch_down(deepest) }
  }
}

// In a corner, wool takes the surface that it's heading into, and so turns up a wall.
fn Body.find_footing(self, edges: [Edge], setting: Setting, steer: F64) -> Touch? {
  clings = setting.handling.clings()
  edges
    .map(edge => @touch(edge, setting.radius))
    .filter(touch => touch.gap <= reach(touch, clings))
    .min_by(touch => touch.gap - head_start(touch, steer))
}

// A wall that she's steering into counts as nearer than the floor, and one behind her as further.
fn head_start(touch: Touch, steer: F64) -> F64 {
  if is_wall(touch.normal) { -touch.normal.x * steer * (touch_margin + 1.0) } else { 0.0 }
}

// Wool follows a surface round any corner. The rest only follow a level floor, such as a sinking
// elevator, and fly off the top of a slope.
fn reach(touch: Touch, clings: Bool) -> F64 {
  if clings or touch.normal.y < -0.9999 { return touch_margin }
  if is_wall(touch.normal) { -1.0 } else { 0.05 }
}

fn is_wall(normal: Vector) -> Bool { normal.y > -0.6 }

fn Body.push_out(edit self, normal: Vector, depth: F64, setting: Setting) {
  @position += normal * depth
  speed = -@velocity.along(normal)
  if speed <= 0.0 { return }

  // Walls and corners give less back than a floor, so that a bad bounce doesn't cost half the hall.
  rebound = speed * setting.handling.rebound() * (0.3 + 0.7 * normal.y.powi(8))
  @velocity += normal * (speed + (if rebound > least_bounce { rebound } else { 0.0 }))
  @impact = max(@impact, speed)
}

// The furthest that her center can go while she's too wide for a doorway, or none if she fits.
pub fn stopping_point(doorway: Doorway, radius: F64) -> F64? {
  opening = F64(doorway.opening)
  if radius * 2.0 <= opening { return none }
  doorway.foot.x - max(2.0 * radius * opening - opening * opening, 900.0).sqrt()
}

// The wall over a doorway stops anyone, and she can't get a footing on it.
fn Body.meet_doorway(edit self, doorway: Doorway, setting: Setting) {
  if stopping_point(doorway, setting.radius) is some(limit) and @position.x > limit {
    @push_out(point(-1.0, 0.0), @position.x - limit, setting)
  }

  lintel = doorway.foot - point(0.0, F64(doorway.opening))
  touch = @touch(Edge { from: lintel, to: lintel - point(0.0, 5000.0) }, setting.radius)
  if touch.gap >= 0.0 { return }
  @push_out(touch.normal, -touch.gap, setting)

  // She scrapes down the wall, or a padded jacket would bounce outside the door for ages.
  @velocity.y = @velocity.y.clamp(0.0, scrape_speed)
}
