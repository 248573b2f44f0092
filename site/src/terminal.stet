// The shape of a terminal, which is a row of stretches from the entrance to the plane.
import ./garments { Fabric }
import ./vector { Vector, point }

// `belt` is how fast a stretch's moving floor runs toward the gate, and `suits` is the fabric that
// crosses it best.
pub table Kind | length: F64 | rise: F64 | belt: F64 | suits: Fabric? | advice: Str {
  check_in     | 1500.0      | 0.0       | 0.0       | none           | "Run! The gate won't wait."
  corridor     | 5200.0      | -300.0    | 0.0       | :slick         | "Something slick slides at twice the speed."
  escalator    | 2200.0      | 750.0     | -170.0    | :wool          | "It's going the wrong way. Wool grips best."
  elevator     | 1600.0      | 800.0     | 0.0       | :wool          | "Wait for the ride, or roll up the wall in wool."
  luggage      | 3900.0      | 0.0       | 0.0       | :padded        | "Hold Hop. Something padded bounces highest."
  stairs       | 4600.0      | -660.0    | 0.0       | :floaty        | "A skirt or a dress glides over the crowd."
  walkway      | 2200.0      | 0.0       | 260.0     | none           | "Stand still in the cold air to cool off."
  security     | 1500.0      | 0.0       | 0.0       | none           | "She has to fit through the scanner."
  gate         | 2000.0      | 0.0       | 0.0       | none           | "She has to fit through the plane's door."
}

// No doorway is too narrow for her once everything is off.
pub type Opening = Int where 64 <= it <= 260

// A part of a route, before it's given a position.
pub data Leg { kind: Kind, name: Text, opening: Opening? = none }

// `start` is the left end of its floor.
pub data Stretch { kind: Kind, name: Text, opening: Opening?, start: Vector }

// `foot` is the point on the floor under the doorway.
pub data Doorway { name: Text, foot: Vector, opening: Opening }

// A straight piece of floor or wall.
pub data Edge { from: Vector, to: Vector, belt: F64 = 0.0 }

// A pile of suitcases, by its left side, its width and its height.
pub data Pile { x: F64, width: F64, height: F64 }

pub const piles: List<Pile> = heap(500.0, 2) + heap(1550.0, 3) + heap(2750.0, 3)
pub const suitcase_width = 190.0
pub const suitcase_height = 60.0

// The rest of these are measured from the start of their stretch.
pub const belt_start = 300.0
pub const belt_end = 1700.0
pub const elevator_start = 600.0
pub const elevator_end = 1000.0
pub const stairs_start = 400.0
pub const crowd_start = 1400.0
pub const crowd_end = 4200.0
pub const crowd_height = 170.0
pub const doorway_start = 1000.0

// Air rises over the stairs themselves, and from two vents in the crowd.
pub const updrafts = [(stairs_start, 1200.0), (2200.0, 2500.0), (3300.0, 3600.0)]

const stair_count = 12
const elevator_period = 14.0

// A heap climbs in steps of two suitcases, which she can hop even in her leotard.
fn heap(x: F64, steps: Int) -> List<Pile> {
  List.filled_by(steps, step => Pile {
    x: x + F64(step) * suitcase_width,
    width: suitcase_width,
    height: F64(step + 1) * 2.0 * suitcase_height,
  })
}

pub fn Stretch.end(self) -> Vector { @start + point(@kind.length, -@kind.rise) }

pub fn Stretch.doorway(self) -> Doorway? {
  Doorway { name: @name, foot: @start + point(doorway_start, 0.0), opening: try @opening }
}

// How far up the elevator is, from 0 to 1. It rests for a while at each end.
pub fn elevator_level(seconds: F64) -> F64 {
  phase = (seconds / elevator_period).floor_mod(1.0)
  (1.25 - (phase - 0.5).abs() * 3.0).clamp(0.0, 1.0)
}

// The corners of the floor between a stretch's two ends, measured from its start.
fn corners(kind: Kind, seconds: F64) -> List<Vector> {
  match kind {
    :corridor => [point(200.0, 0.0), point(1800.0, -kind.rise)]
    :escalator | :walkway => [point(belt_start, 0.0), point(belt_end, -kind.rise)]
    :elevator => elevator_corners(kind.rise, elevator_level(seconds))
    :luggage => luggage_corners()
    :stairs => stair_corners(-kind.rise)
    :check_in | :security | :gate => []
  }
}

// The elevator is a solid piston, so she can never be caught under it.
fn elevator_corners(rise: F64, level: F64) -> List<Vector> {
  [
    point(elevator_start, 0.0),
    point(elevator_start, -rise * level),
    point(elevator_end, -rise * level),
    point(elevator_end, -rise),
  ]
}

fn luggage_corners() -> List<Vector> {
  var found = List<Vector>()
  for pile in piles {
    (left, right) = (pile.x, pile.x + pile.width)

    // A pile that leans on the last one shares its side, and leaves no crack between them.
    if found.last() == point(left, 0.0) { _ = found.pop() } else { found.push(point(left, 0.0)) }
    found.extend([point(left, -pile.height), point(right, -pile.height), point(right, 0.0)])
  }

  found
}

fn stair_corners(fall: F64) -> List<Vector> {
  riser = fall / F64(stair_count)
  var found = List<Vector>()
  for step in 0..stair_count {
    x = stairs_start + F64(step) * 70.0
    found.extend([point(x, F64(step) * riser), point(x, F64(step + 1) * riser)])
  }

  found
}

// The floor from left to right. Both the physics and the picture go by this.
pub fn Stretch.outline(self, seconds: F64) -> List<Vector> {
  var points: List<Vector> = [@start]
  for corner in corners(@kind, seconds) { points.push(@start + corner) }
  points.push(@end())
  points
}

fn Stretch.edges(self, seconds: F64) -> List<Edge> {
  points = @outline(seconds)
  List.filled_by(points.size - 1, i => Edge {
    from: points[i],
    to: points[i + 1],
    belt: if i == 1 { @kind.belt } else { 0.0 },
  })
}

pub type Terminal { pub readonly stretches: List<Stretch> } where not stretches.is_empty()

// Every terminal begins with its check-in hall.
pub fn Terminal.new(legs: [Leg]) -> Terminal {
  var stretches: List<Stretch> = [
    Stretch { kind: :check_in, name: "Check-in", opening: none, start: Vector {} },
  ]
  for leg in legs {
    start = stretches[stretches.size - 1].end()
    stretches.push(Stretch { kind: leg.kind, name: leg.name, opening: leg.opening, start })
  }

  Terminal { stretches }
}

// She's aboard once she's this far along, just inside the last doorway.
pub fn Terminal.finish(self) -> F64 {
  @stretches[@stretches.size - 1].start.x + doorway_start + 150.0
}

pub fn Terminal.stretch_at(self, x: F64) -> read Stretch {
  @stretches[@stretches.find_last_where(stretch => stretch.start.x <= x) else 0]
}

pub fn Terminal.doorways(self) -> List<Doorway> {
  @stretches.filter_map(stretch => stretch.doorway())
}

pub fn Terminal.edges_near(self, x: F64, reach: F64, seconds: F64) -> List<Edge> {
  var edges = List<Edge>()
  for stretch in @stretches {
    if stretch.start.x <= x + reach and x - reach <= stretch.end().x {
      edges.append(stretch.edges(seconds))
    }
  }

  edges
}

pub fn Terminal.floor_at(self, x: F64, seconds: F64) -> F64 {
  stretch = @stretch_at(x)
  edge = stretch.edges(seconds).first_where(edge => edge.from.x <= x < edge.to.x)
    else return stretch.start.y
  edge.from.y + (edge.to.y - edge.from.y) * (x - edge.from.x) / (edge.to.x - edge.from.x)
}

// The lowest that the floor gets within `reach` of `x`.
pub fn Terminal.lowest_floor_near(self, x: F64, reach: F64, seconds: F64) -> F64 {
  var lowest = max(@floor_at(x - reach, seconds), @floor_at(x + reach, seconds))
  for edge in @edges_near(x, reach, seconds) {
    if (edge.to.x - x).abs() <= reach { lowest = max(lowest, edge.to.y) }
  }

  lowest
}

// Whether `feet` is down among the shoppers at the bottom of some stairs.
pub fn Terminal.is_in_crowd(self, feet: Vector) -> Bool {
  stretch = @stretch_at(feet.x)
  stretch.kind == :stairs
    and crowd_start <= feet.x - stretch.start.x <= crowd_end
    and feet.y > stretch.end().y - crowd_height
}

// The air over stairs is enough to hold up a skirt.
pub fn Terminal.is_drafty(self, x: F64) -> Bool { @stretch_at(x).kind == :stairs }

// Whether `feet` is in rising air, which reaches as high as the top stair.
pub fn Terminal.is_in_updraft(self, feet: Vector) -> Bool {
  stretch = @stretch_at(feet.x)
  stretch.kind == :stairs
    and feet.y > stretch.start.y - 10.0
    and updrafts.any(((from, to)) => from <= feet.x - stretch.start.x <= to)
}

pub fn Terminal.is_chilled(self, x: F64) -> Bool {
  stretch = @stretch_at(x)
  stretch.kind == :walkway and belt_start <= x - stretch.start.x <= belt_end
}
