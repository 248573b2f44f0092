import test_tabs { css, wait }

import ../garments { Garment }
import ./playing { drawn_at, her_x, hold, start_run }

with test_tabs

test "she stops dead in wool, and slides on in a raincoat" {
  outer = each(Garment.sweater, Garment.raincoat)
  tab = start_run(outer: [outer])
  hold(tab, "right", 1s)
  wait(1s)
  stopped_at = her_x(tab)
  wait(1s)
  expect stopped_at > 900.0
  expect (her_x(tab) == stopped_at) == (outer == :sweater)
}

test "Space hops, and she lands again" {
  tab = start_run()
  tab.press("space")
  wait(400ms)
  expect drawn_at(tab, ".her").1 < -230.0
  wait(1s)
  expect drawn_at(tab, ".her").1.is_near(-130.0, 0.01)
}

test "a held key peels one layer, and she's drawn smaller in the next" {
  tab = start_run()
  expect tab.attribute(css(".her .bulk"), "transform") == "scale(1.3)"
  tab.key_down("down")
  tab.key_repeat("down")
  tab.key_repeat("down")
  expect tab.count(css(".her .collar")) == 29
  expect tab.attribute(css(".her .bulk"), "transform") == "scale(1.275)"
  expect tab.attribute(css(".her .bundle > circle:first-child"), "fill") == "#e8794a"
}

test "a pause stops her, takes no peeling, and lets go of the keys" {
  tab = start_run(outer: [:sweater])
  tab.key_down("right")
  wait(1s)
  tab.press("escape")
  paused_at = her_x(tab)
  tab.press("down")
  wait(2s)
  expect her_x(tab) == paused_at and tab.count(css(".her .collar")) == 30

  tab.click("Keep going")
  tab.press("up")
  wait(4s)
  expect paused_at < her_x(tab) < paused_at + 600.0
}

test "starting over puts everything back on" {
  tab = start_run()
  tab.press("down")
  hold(tab, "right", 1s)
  tab.press("escape")
  tab.click("Start over")
  expect her_x(tab) == 700.0 and tab.count(css(".her .collar")) == 30
}

test "a doorway's lamp turns green once she fits it" {
  tab = start_run()
  expect tab.texts(css(".arch")) == ["250 cm", "225 cm"]
  tab.press("down")
  expect tab.count(css(".arch.fits")) == 0
  tab.press("down")
  expect tab.texts(css(".arch.fits")) == ["250 cm"]
}

test "a garment stays on the floor where she dropped it" {
  tab = start_run(outer: [:scarf, :sweater])
  hold(tab, "right", 1s)
  dropped_at = her_x(tab)
  tab.press("down")
  hold(tab, "right", 1s)
  expect drawn_at(tab, ".litter") == (dropped_at.floor(), 0.0)
  expect her_x(tab) > dropped_at + 300.0
}
