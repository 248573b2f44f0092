// A player for the page tests, who holds Run and goes by the words of the tip.
import test_tabs { BrowserTab, wait }

import ./playing { tip }

// - `by_the_tips` does what a newcomer would, and lets go of Hop between hops.
// - `without_peeling` keeps a tour's losses to what the test peeled at check-in. It also hops where
//   the tip says to peel for something that bounces, since that's luggage too.
// - `bouncing` never lets go of Hop, for the highest bounces, and never skips a frame.
//
// The player reads the tip again `after_peel`, `after_hop`, or `after_nothing` if it asked for
// neither.
pub table Style | after_peel: Duration? | hop_cue: Str | after_hop: Duration | lets_go: Bool
    | after_nothing: Duration {
  by_the_tips     | 0ms   | "Hold Hop" | 1s    | true  | 500ms
  without_peeling | none  | "bounces"  | 500ms | true  | 500ms
  bouncing        | 100ms | "Hold Hop" | 100ms | false | 100ms
}

// Plays until the report appears.
pub fn play(tab: BrowserTab, style: Style) { play_until(tab, style, () => false) }

// Stops sooner if `is_done`, which is asked each time that the tip is read.
pub fn play_until(tab: BrowserTab, style: Style, is_done: fn() -> Bool) {
  tab.set_frame_rate(10)
  tab.key_down("right")
  var holds_hop = false
  loop {
    words = tip(tab)
    if words.is_empty() or is_done() { break }
    if words.contains("Peel") and style.after_peel is some(time) {
      tab.press("down")
      wait(time)
    } else if words.contains(style.hop_cue) {
      if not holds_hop { tab.key_down("up") }
      wait(style.after_hop)
      if style.lets_go { tab.key_up("up") } else { holds_hop = true }
    } else {
      wait(style.after_nothing)
    }
  }

  tab.key_up("right")
}
