import test_tabs { css, open_tab, wait }

with test_tabs

test "every screen fits a phone" {
  set_time_limit(120s)
  tab = open_tab("/")
  tab.resize(360, 740)
  tab.set_frame_rate(10)
  expect not tab.overflows_horizontally(css("html"))

  tab.click("Run for the gate")
  peel = tab.bounding_box("Peel")
  expect peel.x + peel.width <= 360.0 and peel.y + peel.height <= 740.0
  expect peel.y == tab.bounding_box("Run").y

  tab.press("down")
  wait(62s)
  expect not tab.overflows_horizontally(css("html"))
  price = tab.bounding_box(css("td", text: "$18"))
  expect price.x + price.width <= 360.0
}

test "on the smallest phones, the controls don't cover her" {
  set_time_limit(120s)
  tab = open_tab("/")
  tab.click("Run for the gate")
  tab.resize(320, 568)
  expect not tab.bounding_box(css(".her")).overlaps(tab.bounding_box(css(".stack-card")))
}

test "random clicks and keys don't break the page" {
  set_time_limit(120s)
  tab = open_tab("/")
  tab.set_frame_rate(10)
  tab.run_random_steps(60)
}
