import ./garments { Garment }
import ./outfit { Outfit }
import ./packing { Packing }
import ./terminal { Kind, Leg, Opening }

const run = Controls { steer: 1.0 }
const run_and_hop = Controls { steer: 1.0, hop: true }

fn hall(kind: Kind, opening: Opening? = none) -> Terminal {
  Terminal([Leg { kind, name: "Test", opening }, Leg { kind: :corridor, name: "Beyond" }])
}

// Where she is after each hundredth of a second, if she starts at `from` with a width of 2 m.
fn path(
  terminal: Terminal,
  outer: Garment,
  from: Vector,
  controls: Controls,
  seconds: Int,
) -> List<Vector> {
  handling = Outfit(Packing([outer])).handling()
  var body = Body { position: from }, found = List<Vector>()
  for tick in 0..seconds * 100 {
    _ = body.step(
      Setting { terminal, handling, radius: 100.0, clock: F64(tick) / 100.0 },
      controls,
      0.01,
    )
    found.push(body.position)
  }

  found
}

fn seconds_to_cross(kind: Kind, outer: Garment, controls: Controls) -> Int? {
  terminal = hall(kind)
  end = terminal.stretches[1].end().x
  (try path(terminal, outer, point(1400.0, -100.0), controls, 30).find_where(spot => spot.x > end))
    / 100
}

test "she stays still on a level floor" (outer: Garment) {
  expect path(hall(:security), outer, point(500.0, -100.0), Controls {}, 1).last()
    == point(500.0, -100.0)
}

test "a raincoat slides down the corridor in half the time that wool takes" {
  expect seconds_to_cross(:corridor, :raincoat, run) == 5
  expect seconds_to_cross(:corridor, :sweater, run) == 10
}

test "wool climbs the escalator, cotton struggles up it, and a raincoat can't" {
  expect seconds_to_cross(:escalator, :sweater, run) == 6
  expect seconds_to_cross(:escalator, :hoodie, run) == 15
  expect seconds_to_cross(:escalator, :raincoat, run) is none
}

test "only wool rolls over the luggage without a hop" (outer: Garment) {
  expect (seconds_to_cross(:luggage, outer, run) is not none) == (outer.fabric == :wool)
}

test "a padded jacket hops the luggage sooner than a hoodie" {
  expect seconds_to_cross(:luggage, :puffer, run_and_hop) == 6
  expect seconds_to_cross(:luggage, :hoodie, run_and_hop) == 10
}

test "wool climbs the elevator's wall, whatever the elevator is doing" (late: u8) {
  spots = path(hall(:elevator), :sweater, point(1900.0 - F64(late) * 7.0, -100.0), run, 8)
  expect spots.any(spot => spot.x > 3100.0)
}

fn height_after_landing(outer: Garment) -> F64 {
  spots = path(hall(:security), outer, point(500.0, -500.0), Controls {}, 2)
  -100.0 - (spots[70..].map(spot => spot.y).min() else 0.0)
}

test "a padded jacket bounces back to over half of its fall, and wool stays down" {
  expect 220.0 < height_after_landing(:puffer) < 260.0
  expect height_after_landing(:sweater) == 0.0
}

test "a skirt glides from the stairs over the whole crowd, where a hoodie has to wade" {
  expect seconds_to_cross(:stairs, :skirt, run) == 7
  expect seconds_to_cross(:stairs, :hoodie, run) == 18
}

test "a doorway lets her through just when she's no wider than it" (outer: Garment, hop: Bool) {
  controls = Controls { steer: 1.0, hop }
  expect path(hall(:security, 199), outer, point(200.0, -100.0), controls, 9)
    .all(spot => spot.x < 2500.0)
  expect path(hall(:security, 200), outer, point(200.0, -100.0), run, 9)
    .any(spot => spot.x > 2700.0)
}

test "a skirt catches the air however gently she comes to the stairs, and even partway down" {
  from = each(point(1890.0, -100.0), point(2300.0, 175.0))
  terminal = hall(:stairs)
  spots = path(terminal, :skirt, from, run, 8)
  expect spots.any(spot => spot.x > 5700.0)
  expect not spots.any(spot => terminal.is_in_crowd(spot + point(0.0, 100.0)))
}

test "someone who only just fits isn't kept out of a doorway by her own hopping" (outer: Garment) {
  spots = path(hall(:security, 200), outer, point(2000.0, -500.0), run_and_hop, 6)
  expect spots.any(spot => spot.x > 2650.0)
}

test "holding Hop keeps a padded jacket bouncing at its full height" {
  spots = path(hall(:security), :puffer, point(500.0, -100.0), Controls { hop: true }, 4)
  expect spots[280..].any(spot => spot.y < -500.0)
}
