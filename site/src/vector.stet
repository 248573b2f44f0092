// A position in centimeters or a velocity in centimeters a second, with y pointing down.
pub data Vector { x: F64 = 0.0, y: F64 = 0.0 }
pub Vector is vector

pub fn point(x: F64, y: F64) -> Vector { Vector { x, y } }

pub fn Vector.length(self) -> F64 { (@x * @x + @y * @y).sqrt() }

pub fn Vector.along(self, direction: Vector) -> F64 { @x * direction.x + @y * direction.y }

// For a floor's normal, this is the way toward the gate. For a wall ahead of her, it's up.
pub fn Vector.turned_clockwise(self) -> Vector { point(-@y, @x) }

// Moves `value` toward `target` by at most `step`.
pub fn approach(value: F64, target: F64, step: F64) -> F64 {
  value + (target - value).clamp(-step, step)
}
