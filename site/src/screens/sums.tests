// Sums of $1,000 or more, on every screen that can show one.
import test_tabs { css, open_tab, wait }

import ../tour { Tour }
import ../touring { all_but_the_hoodie, thrifty_drops, tour_after }
import ./player { play }
import ./playing { is_clock_waiting, open_tour, save_order, set_off_without }

with test_tabs

test "a tour that loses everything has commas in its report and its best" {
  set_time_limit(240s)
  tab = open_tour(saved: tour_after(thrifty_drops[..4]))
  tab.click("Run for the gate")
  for _ in 0..18 { tab.press("down") }
  play(tab, :without_peeling)
  expect tab.has_text(css(".reckoning"), "The fee would have been $1,020 cheaper.")
  tab.click("Back to the flights")
  expect tab.has_text(css(".best"), "Your best: $1,320 dropped")
}

test "a tour's losses so far have their comma, after a boarding and after a missed flight" {
  set_time_limit(240s)
  so_far = "So far she has lost $1,317 of clothes, against a $300 fee."
  tab = open_tour(saved: Tour(1))
  set_off_without(tab, all_but_the_hoodie)
  play(tab, :without_peeling)
  expect tab.texts(css("h1")) == ["Aboard flight 1 of 5"]
  expect tab.texts(css(".reckoning")) == [so_far]
    and tab.texts(css(".maps h3")) == ["Dublin: $1,317"]

  tab.click("On to Cairo")
  expect tab.is_visible("Lost property: $1,317")
  tab.click("Run for the gate")
  expect is_clock_waiting(tab) and tab.texts(css(".lost.alarming dd")) == ["$1,317 vs $300 fee"]

  tab.press("up")
  wait(82s)
  expect tab.texts(css(".reckoning")) == [
    "The gate closed when she was 177 m away. She's back at check-in, in all that she arrived in. {so_far}",
  ]
}

test "a doorway's forecast has its comma" {
  set_time_limit(120s)
  tab = open_tab("/")
  save_order(tab, :singapore, [
    :cardigan, :cashmere, :pajamas, :trench, :blazer, :gown, :tweed, :denim, :flamenco, :parka,
  ])
  expect tab.texts(css(".forecast"))[1] == "To fit, her first 10 layers must go: $1,020."
}
