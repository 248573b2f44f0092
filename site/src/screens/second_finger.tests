// Pause and the sound button, while her other thumb is busy.
import test_tabs { BrowserTab, css, wait }

import ./playing { gauges, her_x, start_run }

with test_tabs

fn start_on_a_phone() -> BrowserTab {
  tab = start_run(outer: [:sweater])
  tab.resize(390, 664)
  wait(1s)
  tab
}

fn tap_with(tab: BrowserTab, button: Str, finger: Int) {
  tab.finger_down(button, 15.0, 15.0, finger: finger)
  tab.finger_up(finger: finger)
}

test "while Run is held, a second finger changes the sound once, and then pauses" {
  set_time_limit(120s)
  tab = start_on_a_phone()
  tab.finger_down("Run", 20.0, 20.0)
  wait(1s)
  tap_with(tab, "Turn sound on", 2)
  x = her_x(tab)
  wait(1s)
  expect tab.is_visible("Turn sound off") and her_x(tab) > x + 200.0

  tap_with(tab, "Pause", 2)
  expect tab.is_visible("Keep going")
  stopped = gauges(tab)
  wait(2s)
  tab.finger_up()
  wait(2s)
  expect tab.is_visible("Keep going") and gauges(tab) == stopped
}
