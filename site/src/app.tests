import test_tabs { becomes_true, css, open_tab, wait }

import ./screens/player { play }
import ./screens/playing { open_tour, save_order, set_off_without, start_run, wait_for_tip }
import ./touring { thrifty_drops, tour_after }

with test_tabs

test "the README's first flight runs as shown, for a quick player and a slow one" {
  set_time_limit(120s)
  reaction = each(0ms, 800ms)
  tab = start_run()
  tab.key_down("right")
  for (words, peels) in [
    ("Peel 1 layer ($18) to reach something that clings!", 1),
    ("She's 5 cm too wide for Security. Peel!", 1),
    ("Hold Hop", 0),
    ("Peel 1 layer ($26) to reach something that glides!", 1),
    ("She's 11 cm too wide for Gate 7. Peel!", 3),
  ] {
    wait_for_tip(tab, words)
    wait(reaction)
    if words == "Hold Hop" { tab.key_down("up") }
    if words.contains("glides") { tab.key_up("up") }
    for _ in 0..peels { tab.press("down") }
  }

  expect becomes_true(20s, () => tab.texts(css("h1")) == ["She made it! ★★☆"])
  expect tab.is_visible("6 garments, worth $90")
}

test "every screen fits a phone" {
  set_time_limit(120s)
  tab = open_tab("/")
  tab.resize(360, 740)
  tab.set_frame_rate(10)
  expect not tab.overflows_horizontally(css("html"))

  tab.click("Run for the gate")
  peel = tab.bounding_box("Peel")
  expect peel.x + peel.width <= 360.0 and peel.y + peel.height <= 740.0
  expect peel.y == tab.bounding_box("Run").y

  tab.press("down")
  wait(62s)
  expect not tab.overflows_horizontally(css("html"))
  price = tab.bounding_box(css("td", text: "$18"))
  expect price.x + price.width <= 360.0
}

test "every screen of a tour fits 320 px" {
  set_time_limit(480s)
  tab = open_tour(saved: tour_after(thrifty_drops[..4], number: 11))
  tab.resize(320, 568)
  for part in ["html", ".flights", ".desk", ".route", ".layers"] {
    expect not tab.overflows_horizontally(css(part))
  }

  set_off_without(tab, thrifty_drops[4])
  play(tab, :without_peeling)
  price = tab.bounding_box(css("td", text: "$38"))
  expect price.x + price.width <= 320.0 and not tab.overflows_horizontally(css("html"))
  tab.click("Back to the flights")
  expect tab.count(css(".photo")) == 5 and not tab.overflows_horizontally(css("html"))
}

test "at any size, she can be seen, and no part of the controls is covered or cut off" {
  set_time_limit(120s)
  tab = open_tab("/")

  // These have the longest labels.
  save_order(tab, :lisbon, [:duvet, :tee, :aloha, :hoodie])
  tab.click("Run for the gate")
  sizes = [(320, 568), (360, 640), (375, 553), (568, 320), (667, 330), (768, 1024), (1280, 720)]
  for size in sizes {
    tab.resize(size.0, size.1)
    parts = tab.bounding_boxes(css(".her, .gauges, .tip, .key, .outermost, .stack-card li"))
      .filter(part => part.width > 0.0)
    expect parts.size >= 10 and not tab.overflows_horizontally(css(".stack-card"))
    for i, part in parts {
      expect part.x + part.width <= F64(size.0) and part.y + part.height <= F64(size.1)
      expect not parts[..i].any(other => other.overlaps(part))
    }
  }
}

test "from 320 px up, all five buttons suit a thumb, in one row" {
  set_time_limit(120s)
  tab = open_tab("/")
  tab.click("Run for the gate")
  for size in [
    (320, 568), (390, 844), (480, 320), (568, 320), (640, 500), (768, 1024), (1280, 720),
  ] {
    tab.resize(size.0, size.1)
    keys = tab.bounding_boxes(css(".key"))
    expect keys.size == 5
    for i, key in keys {
      expect key.width >= 48.0 and key.height >= 48.0 and key.y == keys[0].y
      expect key.x >= (if i == 0 { 0.0 } else { keys[i - 1].x + keys[i - 1].width + 4.0 })
      expect key.x + key.width <= F64(size.0)
    }

    for label in ["Back", "Run", "Put on", "Hop", "Peel"] {
      expect not tab.overflows_horizontally(label)
    }
  }
}

test "on a narrow screen, the gauges line up in two rows, even with their longest figures" {
  set_time_limit(120s)
  tab = open_tab("/")
  tab.click(css(".flight b", text: "Singapore"))
  tab.click("Run for the gate")
  for _ in 0..30 { tab.press("down") }
  for window_width in [320, 360, 390, 430, 520, 750] {
    tab.resize(window_width, 844)
    [clock, distance, heat, width, lost] =
      tab.bounding_boxes(css(".gauges dt")) else panic("one is missing")
    expect clock.y == distance.y and clock.y == heat.y and width.y == lost.y and width.y > clock.y
    expect clock.x == width.x and distance.x == lost.x
    expect not tab.overflows_horizontally(css(".gauges dl"))
  }
}

test "random clicks and keys don't break the page" {
  set_time_limit(120s)
  tab = open_tab("/")
  tab.set_frame_rate(10)
  tab.run_random_steps(60)
}

test "random clicks and keys don't break a tour that's partway" {
  set_time_limit(240s)
  open_tour(saved: tour_after(thrifty_drops[..2])).run_random_steps(60)
}
