// Where the picture looks, and how much it takes in.
import ./body { gravity }
import ./pose { overhang }
import ./trip { Trip }
import ./vector { Vector, point }

// Her feet are never further than this below the top of the picture, so a screen that's too small
// for all of it can show just this much.
pub const essential_height = 950.0

// The room that it likes to leave above her, and below the floor.
const headroom = 110.0
const footroom = 100.0

// It stays open after a bounce and closes at this speed, so that it doesn't pump with each one.
const closing_speed = 220.0

// But it comes down with her in a long fall, to stay about this far above her.
const most_headroom = 380.0

// How briskly a border follows its goal. It trails a moving one by `lag` seconds.
const stiffness = 7.0
const lag = 2.0 / stiffness

// The top or the bottom of the picture. It follows its goal on a spring, so it never starts or
// stops with a jerk.
data Border { y: F64, goal: F64, speed: F64 = 0.0 }

// All that lies between the borders is shown, clear of the gauges and the buttons.
pub type Camera { pub readonly x: F64, upper: Border, lower: Border }

pub fn Camera.new(trip: Trip) -> Camera {
  (top, bottom) = (wanted_top(trip), wanted_bottom(trip))
  Camera {
    x: wanted_x(trip),
    upper: Border { y: top, goal: top },
    lower: Border { y: bottom, goal: bottom },
  }
}

pub fn Camera.height(self) -> F64 { @lower.y - @upper.y }

pub fn Camera.center(self) -> Vector { point(@x, (@upper.y + @lower.y) / 2.0) }

pub fn Camera.follow(edit self, trip: Trip, seconds: F64) {
  // It takes in all of her and the floor below her, if those are real heights.
  claim not (@upper.y > trip.body.position.y - trip.radius() - 64.0)
  claim not (@lower.y < trip.terminal.floor_at(trip.body.position.x, trip.clock))

  @x += (wanted_x(trip) - @x) * (1.0 - (-4.0 * seconds).exp())

  closing = closing_speed * seconds
  floor = trip.terminal.floor_at(trip.body.position.x, trip.clock)
  fall = min(trip.body.velocity.y * lag, floor - trip.body.position.y - trip.radius())
  held_open = max(@upper.goal + closing, her_top(trip) + fall - most_headroom)
  @upper.follow(min(wanted_top(trip), held_open), seconds)
  @lower.follow(max(wanted_bottom(trip), @lower.goal - closing), seconds)

  // The goals leave enough room that a spring shouldn't fall this far behind.
  @upper.y = min(@upper.y, her_top(trip))
  @lower.y = max(@lower.y, floor)
}

// A critically damped spring, solved exactly, so that a slow frame can't make it overshoot.
fn Border.follow(edit self, goal: F64, seconds: F64) {
  offset = @y - goal
  drift = @speed + stiffness * offset
  decay = (-stiffness * seconds).exp()
  @y = goal + (offset + drift * seconds) * decay
  @speed = (@speed - stiffness * drift * seconds) * decay
  @goal = goal
}

fn her_top(trip: Trip) -> F64 { trip.body.position.y - trip.radius() - overhang }

// It looks ahead of her when she's fast.
fn wanted_x(trip: Trip) -> F64 { trip.body.position.x + trip.body.velocity.x * 0.33 }

// It makes room for the whole of a bounce as soon as she leaves the floor.
fn wanted_top(trip: Trip) -> F64 {
  rising = min(trip.body.velocity.y, 0.0)
  her_top(trip) - headroom - rising * rising / (2.0 * gravity)
}

// It takes in the lowest floor that she's about to be over, so that a drop is in view in time.
fn wanted_bottom(trip: Trip) -> F64 {
  (x, travel) = (trip.body.position.x, trip.body.velocity.x * 0.7)
  reach = trip.radius() + travel.abs() / 2.0
  trip.terminal.lowest_floor_near(x + travel / 2.0, reach, trip.clock) + footroom
}
