// Sums of $1,000 or more, on every screen that can show one.
import test_tabs { css, open_tab }

import ../touring { thrifty_drops, tour_after }
import ./player { play }
import ./playing { open_tour, save_order }

with test_tabs

test "a tour that loses everything has commas in its report and its best" {
  set_time_limit(240s)
  tab = open_tour(saved: tour_after(thrifty_drops[..4]))
  tab.click("Run for the gate")
  for _ in 0..18 { tab.press("down") }
  play(tab, :without_peeling)
  expect tab.has_text(css(".reckoning"), "The fee would have been $1,020 cheaper.")
  tab.click("Back to the flights")
  expect tab.has_text(css(".best"), "Your best: $1,320 dropped")
}

test "a doorway's forecast has its comma" {
  set_time_limit(120s)
  tab = open_tab("/")
  save_order(tab, :singapore, [
    :cardigan, :cashmere, :pajamas, :trench, :blazer, :gown, :tweed, :denim, :flamenco, :parka,
  ])
  expect tab.texts(css(".forecast"))[1] == "To fit, her first 10 layers must go: $1,020."
}
