// Where the picture looks.
import ./trip { Trip }
import ./vector { Vector, point }

// It looks ahead of her when she's fast, and follows only part of a bounce.
pub fn aim(trip: Trip) -> Vector {
  body = trip.body
  floor = trip.terminal.floor_at(body.position.x, trip.clock)
  point(
    body.position.x + body.velocity.x * 0.33,
    0.4 * floor + 0.6 * (body.position.y + trip.radius()),
  )
}

pub fn follow(camera: Vector, trip: Trip, seconds: F64) -> Vector {
  camera + (aim(trip) - camera) * (1.0 - (-4.0 * seconds).exp())
}
