// The outermost garment, and no other, decides how she moves.
import ../body { Controls }
import ../garments { Garment }
import ../packing { Packing }
import ../trip { Trip, place, run }
import ../vector { point }

// She's in the check-in hall, which is level, with `outer` over `inner`.
fn dressed_in(outer: Garment, inner: Garment) -> Trip {
  Trip(:single(:lisbon), Packing([outer, inner]))
}

// One of these is always of another fabric, with more or less grip and bounce than the layer on
// top.
const extremes: List<Garment> = [:duvet, :scarf, :poncho]

test "she comes off the floor with the share of her speed that the outermost garment's bounce says" {
  for outer in Garment.all {
    for inner in extremes {
      var trip = dressed_in(outer, inner)

      // Gravity makes this 2,000.
      place(edit trip, trip.body.position - point(0.0, 1.0), velocity: point(0.0, 1982.0))
      _ = trip.advance(0.01, Controls {})

      // Less than 150 cm a second isn't a bounce.
      expected = if outer.bounce > 7 { 20.0 * F64(outer.bounce) } else { 0.0 }
      expect trip.body.velocity.y.is_near(-expected, 0.001)
    }
  }
}

test "she gets going and stops as the outermost garment's grip says" {
  for outer in Garment.all {
    for inner in extremes {
      var trip = dressed_in(outer, inner)
      _ = trip.advance(0.1, Controls {})
      _ = trip.advance(0.2, run)
      speed = 112.0 + 2.2 * F64(outer.grip)
      expect trip.body.velocity.x.is_near(speed, 0.001)
      _ = trip.advance(0.1, Controls {})
      expect trip.body.velocity.x.is_near(speed - 1.2 * F64(outer.grip), 0.001)
    }
  }
}

test "a hop is as high as the outermost garment's bounce says" {
  for outer in Garment.all {
    for inner in extremes {
      var trip = dressed_in(outer, inner)
      _ = trip.advance(0.1, Controls {})
      expect trip.advance(0.01, Controls { hop: true }).hopped
      expect trip.body.velocity.y.is_near(-690.0 - 0.09 * F64(outer.bounce * outer.bounce), 0.001)
    }
  }
}
