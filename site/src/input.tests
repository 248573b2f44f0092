test "two keys for one direction are released separately" {
  var input = Input()
  _ = input.press(:key("KeyD"), :forward)
  _ = input.press(:key("ArrowRight"), :forward)
  input.release(:key("KeyD"))
  expect input.use_for(0.02).steer == 1.0
}

test "a tap between two frames still hops, but not for long" {
  var input = Input()
  _ = input.press(:key("Space"), :hop)
  input.release(:key("Space"))
  expect input.use_for(0.2).hop
  expect not input.use_for(0.2).hop
}

test "during the wait a key counts and a pointer doesn't, and afterward both do" {
  command = each(Command.all)
  var input = Input.waiting()
  expect not input.press(:pointer(1), command) and not input.holds(command)
  expect input.use_for(0.02) == Controls {}
  expect input.press(:key("Enter"), command) and input.holds(command) == command.can_be_held

  input.release(:key("Enter"))
  expect input.end_wait() == command.can_be_held and input.holds(command) == command.can_be_held
  expect input.press(:pointer(2), command)
}

test "a pointer on Hop is a whole tap if it's still down when the wait ends, and else nothing" {
  stays_down = each(false, true)
  var input = Input.waiting()
  _ = input.press(:pointer(1), :hop)
  if not stays_down { input.release(:pointer(1)) }
  expect input.end_wait() == stays_down
  input.release(:pointer(1))
  expect input.use_for(0.02).hop == stays_down
}
