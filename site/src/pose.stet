// How she holds herself. This only changes the picture, and never how she moves.
import ./trip { Trip }
import ./vector { approach }

// No part of her is drawn further than this from her ball, but for a skirt that's full of air.
pub const overhang = 64.0

// Her shoes and her outline can't be tucked in, so she also crouches by this much.
const crouch = 16.0

pub type Mood = keen | strained | wilted | delighted

// `angle` is in degrees, `stride` goes round once for every two steps, and `squash` is the share of
// her height that a landing or a crouch has taken. `billow` runs from 0 to 1 as a skirt fills with
// air, and `tuck` as she pulls her head, hands and hem in for a doorway.
pub data Pose {
  angle: F64 = 0.0,
  stride: F64 = 0.0,
  squash: F64 = 0.0,
  billow: F64 = 0.0,
  tuck: F64 = 0.0,
  facing: F64 = 1.0,
  flush: F64 = 0.0,
  mood: Mood = :keen,
}

pub type Gait = waddling | sliding | rolling | gliding

pub fn gait_of(trip: Trip) -> Gait {
  (body, handling) = (trip.body, trip.outfit.handling())
  speed = body.velocity.length()
  is_on_wall = (body.footing?.normal.y else -1.0) > -0.6
  match handling.fabric {
    :slick if body.velocity.x.abs() > 420.0 => :sliding
    :wool if speed > 220.0 or is_on_wall => :rolling
    :padded if body.footing is none and body.velocity.x.abs() > 200.0 => :rolling
    :floaty if body.footing is none and trip.terminal.is_drafty(body.position.x) => :gliding
    else => :waddling
  }
}

// `impact` is the speed of any knock that she has just taken.
pub fn Pose.follow(edit self, trip: Trip, impact: F64, seconds: F64) {
  speed = ground_speed(trip)
  gait = gait_of(trip)
  if speed.abs() > 60.0 { @facing = speed.sign() }
  if gait == :waddling and speed.abs() > 20.0 {
    @stride += (7.0 + speed.abs() / 60.0) * seconds
  } else {
    @stride = 0.0
  }

  match gait {
    :rolling => @angle += (speed / trip.radius() * seconds).to_degrees()
    :sliding => @lean(72.0 * @facing, seconds)
    :gliding => @lean(7.0 * (trip.clock * 3.0).sin(), seconds)
    :waddling => @lean(speed / 70.0 + 16.0 * @stride.sin(), seconds)
  }

  @squash = max(approach(@squash, 0.0, 1.6 * seconds), min(impact / 5000.0, 0.26))
  @duck(trip)
  @billow = approach(@billow, if gait == :gliding { 1.0 } else { 0.0 }, 5.0 * seconds)
  @flush = trip.heat.level / 100.0
  @mood = if trip.heat.is_wilted {
    :wilted
  } else if @flush > 0.7 {
    :strained
  } else if gait is :sliding | :gliding {
    :delighted
  } else {
    :keen
  }
}

// This goes by where she is and not by time, so that she's never too fast to duck.
fn Pose.duck(edit self, trip: Trip) {
  (position, radius) = (trip.body.position, trip.radius())
  doorway =
    trip.terminal.doorways().min_by(doorway => (doorway.foot.x - position.x).abs()) else return
  nearness = (420.0 - (doorway.foot.x - position.x).abs()) / 220.0
  headroom = position.y - radius - (doorway.foot.y - F64(doorway.opening))
  @tuck = nearness.clamp(0.0, 1.0) * (1.0 - headroom / overhang).clamp(0.0, 1.0)

  // If she's too wide, a crouch would make her look as if she fitted.
  if trip.outfit.width() <= doorway.opening {
    @squash = max(@squash, @tuck * crouch / (2.0 * radius))
  }
}

// A belt that carries her doesn't make her walk.
fn ground_speed(trip: Trip) -> F64 {
  footing = trip.body.footing else return trip.body.velocity.x
  trip.body.velocity.along(footing.normal.turned_clockwise()) - footing.belt
}

// She turns the short way round, however many times she has rolled.
fn Pose.lean(edit self, angle: F64, seconds: F64) {
  turn = (angle - @angle + 180.0).floor_mod(360.0) - 180.0
  @angle += turn * (1.0 - (-9.0 * seconds).exp())
}
