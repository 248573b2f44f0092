// What the outermost layer's grip, bounce and fabric come to, in centimeters and seconds.
import ./garments { Fabric, Percent }

pub data Handling { fabric: Fabric, grip: Percent, bounce: Percent }

// How fast she can speed up on the floor.
pub fn Handling.traction(self) -> F64 { 560.0 + 11.0 * F64(@grip) }

// How fast the floor slows her when she isn't running.
pub fn Handling.friction(self) -> F64 { 12.0 * F64(@grip) }

pub fn Handling.top_speed(self) -> F64 {
  if @fabric == :slick { 1250.0 - 10.0 * F64(@grip) } else { 680.0 - 2.0 * F64(@grip) }
}

// How fast she can steer herself through the air.
pub fn Handling.air_speed(self) -> F64 { 180.0 + 6.0 * F64(@bounce) }

pub fn Handling.hop_speed(self) -> F64 { 690.0 + 0.09 * F64(@bounce * @bounce) }

// The share of her speed that she keeps when she hits something.
pub fn Handling.rebound(self) -> F64 { F64(@bounce) / 100.0 }

// Grip alone decides how hard she can start and stop, and more of it is always more.
pub proof fn grip_holds_her(a: Handling, b: Handling) {
  claim (a.traction() < b.traction()) == (a.grip < b.grip)
  claim (a.friction() < b.friction()) == (a.grip < b.grip)
}

// Bounce alone decides how fast she leaves the floor, and a knock never speeds her up.
pub proof fn bounce_lifts_her(a: Handling, b: Handling) {
  claim (a.hop_speed() < b.hop_speed()) == (a.bounce < b.bounce)
  claim (a.rebound() < b.rebound()) == (a.bounce < b.bounce)
  claim 0.0 <= a.rebound() <= 1.0
}

pub fn Handling.clings(self) -> Bool { @grip >= 80 }

pub fn Handling.glides(self) -> Bool { @fabric == :floaty }
