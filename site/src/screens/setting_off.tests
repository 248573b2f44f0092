// The first half second of a run, when a tap may be the second half of the one that began it.
import test_tabs { BrowserTab, css, open_tab, wait }

import ./playing { gauges, her_x }

with test_tabs

const untouched: List<Text> = ["1:00", "194 m", "0%", "260 cm", "$0 vs $50 fee"]

fn tap_to_set_off() -> BrowserTab {
  tab = open_tab("/")
  tab.resize(390, 844)
  tab.set_frame_rate(20)
  tab.store(:local, "muted", "true")
  tab.tap("Run for the gate")
  tab
}

test "a tap on Peel just after setting off or starting over does nothing, and a later one peels" {
  set_time_limit(120s)
  tab = tap_to_set_off()
  for _ in 0..2 {
    wait(150ms)
    tab.tap("Peel")
    wait(2s)
    expect gauges(tab) == untouched
    tab.tap("Peel")
    expect gauges(tab)[3..] == ["255 cm", "$18 vs $50 fee"]
    tab.tap("Pause")
    wait(1s)
    tab.tap("Start over")
  }

  wait(150ms)
  tab.press("down")
  expect gauges(tab)[3..] == ["255 cm", "$18 vs $50 fee"]
}

test "a finger that lands early and stays counts on Run from half a second, and never on Peel" {
  set_time_limit(120s)
  button = each("Run", "Peel")
  tab = tap_to_set_off()
  wait(150ms)
  tab.finger_down(button, 20.0, 40.0)
  wait(250ms)
  expect her_x(tab) == 700.0
  wait(300ms)
  expect (her_x(tab) > 700.0) == (button == "Run")
  wait(2s)
  tab.finger_up()
  expect (gauges(tab) == untouched) == (button == "Peel") and tab.count(css(".litter")) == 0
}
