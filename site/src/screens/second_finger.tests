// Pause and the sound button, while her other thumb is busy.
import test_tabs { BrowserTab, css, wait }

import ./hands { Hand, lift, press_with, put_down }
import ./playing { gauges, her_x, layers, start_run }

with test_tabs

fn start_on_a_phone() -> BrowserTab {
  tab = start_run(outer: [:sweater])
  tab.resize(390, 664)
  wait(1s)
  tab
}

test "while Run is held, a second finger changes the sound once, and then pauses" {
  set_time_limit(120s)
  tab = start_on_a_phone()
  tab.finger_down("Run", 20.0, 20.0)
  wait(1s)
  press_with(tab, :finger(2), "Turn sound on")
  x = her_x(tab)
  wait(1s)
  expect tab.is_visible("Turn sound off") and her_x(tab) > x + 200.0

  press_with(tab, :finger(2), "Pause")
  expect tab.is_visible("Keep going")
  stopped = gauges(tab)
  wait(2s)
  tab.finger_up()
  wait(2s)
  expect tab.is_visible("Keep going") and gauges(tab) == stopped
}

// When the other hand comes down and lifts, around the tap.
type Overlap = never_down | all_through | lifts_midway | lands_midway | within

fn tap_while(tab: BrowserTab, hand: Hand, button: Str, other: Hand, held: Str, overlap: Overlap) {
  if overlap is :all_through | :lifts_midway { put_down(tab, other, held) }
  put_down(tab, hand, button)
  if overlap is :lands_midway | :within { put_down(tab, other, held) }
  if overlap is :lifts_midway | :within { lift(tab, other) }
  lift(tab, hand)
  if overlap is :all_through | :lands_midway { lift(tab, other) }
  wait(600ms)
}

test "whatever else is held, and whichever lifts first, a tap acts once and presses nothing else" {
  set_time_limit(240s)
  (hand, other, held) = each(
    (Hand.finger(2), Hand.finger(1), "Run"),
    (Hand.finger(2), Hand.finger(1), css(".tip")),
    (Hand.finger(2), Hand.mouse, "Run"),
    (Hand.finger(2), Hand.key("right"), "Run"),
    (Hand.mouse, Hand.finger(1), "Hop"),
    (Hand.key("enter"), Hand.finger(1), "Back"),
  )
  tab = start_on_a_phone()
  tab.press("down")
  for overlap in Overlap.all {
    // Enter acts as it goes down, so nothing can land midway.
    if hand is :key(_) and overlap is :lands_midway | :within { continue }
    was_muted = tab.is_visible("Turn sound on")
    tap_while(tab, hand, css("[aria-label^='Turn sound']"), other, held, overlap)
    expect (overlap, tab.is_visible("Turn sound on")) == (overlap, not was_muted)

    tap_while(tab, hand, "Pause", other, held, overlap)
    expect (overlap, tab.is_visible("Keep going")) == (overlap, true)
    tab.tap("Keep going")
    expect tab.count(css("dialog, .key.held")) == 0 and layers(tab) == 29
    wait(600ms)
  }
}

test "a finger that slides off Pause doesn't press it, and a double tap doesn't resume" {
  set_time_limit(120s)
  tab = start_on_a_phone()
  tab.finger_down("Pause", 15.0, 15.0)
  tab.finger_move(css(".tip"), 15.0, 15.0)
  tab.finger_up()
  expect not tab.is_visible("Keep going")

  button = tab.bounding_box("Pause")
  put_down(tab, :finger(1), "Pause")
  lift(tab, :finger(1))
  wait(150ms)
  dialog = tab.bounding_box(css("dialog"))
  tab.finger_down(css("dialog"), button.x + 15.0 - dialog.x, button.y + 15.0 - dialog.y)
  tab.finger_up()
  expect tab.is_visible("Keep going")
}
