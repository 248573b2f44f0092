// What the player is holding down, on the keyboard or on the screen.
import ./body { Controls }

pub type Command = back | forward | hop | peel | put_on

// Keys go by their position, so that WASD works on any layout.
pub table command_for(code: Str) -> Command? {
  "ArrowLeft" or "KeyA"          => :back
  "ArrowRight" or "KeyD"         => :forward
  "ArrowUp" or "KeyW" or "Space" => :hop
  "ArrowDown" or "KeyS"          => :peel
  "KeyE"                         => :put_on
  else                           => none
}

// A tap on Hop counts for this long, so that one just before a landing isn't lost.
const tap_seconds = 0.15

// Each key or finger is tracked by itself, so letting go of one doesn't release another.
pub type Input { held: Map<Text, Command> = Map(), tap_left: F64 = 0.0 }

pub fn Input.new() -> Input { Input {} }

pub fn Input.press(edit self, source: Str, command: Command) {
  @held[source] = command
  if command == :hop { @tap_left = tap_seconds }
}

pub fn Input.release(edit self, source: Str) { _ = @held.swap_remove(source) }

pub fn Input.holds(self, command: Command) -> Bool { @held.any((_, held) => held == command) }

// The controls for a frame of this length.
pub fn Input.use_for(edit self, seconds: F64) -> Controls {
  hop = @holds(:hop) or @tap_left > 0.0
  @tap_left = max(@tap_left - seconds, 0.0)
  steer = (if @holds(:forward) { 1.0 } else { 0.0 }) - (if @holds(:back) { 1.0 } else { 0.0 })
  Controls { steer, hop }
}

test "two keys for one direction are released separately" {
  var input = Input()
  input.press("KeyD", :forward)
  input.press("ArrowRight", :forward)
  input.release("KeyD")
  expect input.use_for(0.02).steer == 1.0
}

test "a tap between two frames still hops, but not for long" {
  var input = Input()
  input.press("Space", :hop)
  input.release("Space")
  expect input.use_for(0.2).hop
  expect not input.use_for(0.2).hop
}
