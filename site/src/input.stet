// What the player is holding down, on the keyboard or on the screen.
import ./body { Controls }

// One that can't be held acts once, as it's pressed.
pub table Command | can_be_held: Bool {
  back            | true
  forward         | true
  hop             | true
  peel            | false
  put_on          | false
}

// A pointer is a finger or the mouse, on one of the five buttons.
pub type Source = key(code: Text) | pointer(id: Int)

// Keys go by their position, so that WASD works on any layout.
pub table command_for(code: Str) -> Command? {
  "ArrowLeft" or "KeyA"          => :back
  "ArrowRight" or "KeyD"         => :forward
  "ArrowUp" or "KeyW" or "Space" => :hop
  "ArrowDown" or "KeyS"          => :peel
  "KeyE"                         => :put_on
  else                           => none
}

// A tap on Hop counts for this long, so that one just before a landing isn't lost.
const tap_seconds = 0.15

// Just after a run begins, a tap may be the second half of the one that began it. So for this long,
// the keys count and no pointer does. One that's still holding a command then counts from that
// moment. A pause ends the wait.
pub const pointer_wait = 500ms

// Each source is tracked by itself, so letting go of one doesn't release another.
pub type Input {
  held: Map<Source, Command> = Map(),
  tap_left: F64 = 0.0,
  pub readonly is_waiting: Bool = false,
}

pub fn Input.new() -> Input { Input {} }

// A new run's input, which needs an `end_wait` after `pointer_wait`.
pub fn Input.waiting() -> Input { Input { is_waiting: true } }

fn Input.counts(self, source: Source) -> Bool { source is :key(_) or not @is_waiting }

// Returns whether the press counts now.
pub fn Input.press(edit self, source: Source, command: Command) -> Bool {
  if command.can_be_held { @held[source] = command }
  if not @counts(source) { return false }
  if command == :hop { @tap_left = tap_seconds }
  true
}

// Returns whether a pointer was holding anything, which counts as pressed now.
pub fn Input.end_wait(edit self) -> Bool {
  early = @held.filter((source, _) => not @counts(source))
  @is_waiting = false
  for source, command in early { _ = @press(source, command) }
  not early.is_empty()
}

pub fn Input.release(edit self, source: Source) { _ = @held.swap_remove(source) }

pub fn Input.holds(self, command: Command) -> Bool {
  @held.any((source, held) => held == command and @counts(source))
}

// The controls for a frame of this length.
pub fn Input.use_for(edit self, seconds: F64) -> Controls {
  hop = @holds(:hop) or @tap_left > 0.0
  @tap_left = max(@tap_left - seconds, 0.0)
  steer = (if @holds(:forward) { 1.0 } else { 0.0 }) - (if @holds(:back) { 1.0 } else { 0.0 })
  Controls { steer, hop }
}
