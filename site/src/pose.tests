import ./body { Controls }
import ./garments { Garment }
import ./packing { Packing }

fn gait_after_a_run(outer: Garment, hop: Bool) -> Gait {
  var trip = Trip(:single(:lisbon), Packing([outer]))
  _ = trip.advance(1.0, Controls { steer: 1.0 })
  _ = trip.advance(0.1, Controls { steer: 1.0, hop })
  gait_of(trip)
}

test "the outermost layer sets her gait" {
  expect gait_after_a_run(:raincoat, false) == :sliding
  expect gait_after_a_run(:sweater, false) == :rolling
  expect gait_after_a_run(:hoodie, false) == :waddling
  expect gait_after_a_run(:puffer, false) == :waddling
  expect gait_after_a_run(:puffer, true) == :rolling
}

test "she rights herself without unwinding every roll" {
  var pose = Pose { angle: 700.0 }
  pose.follow(Trip(:single(:lisbon), Packing([])), 0.0, 2.0)
  expect pose.angle.is_near(720.0, 0.01)
}
