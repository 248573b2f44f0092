// Put on, played through the page.
import test_tabs { BrowserTab, becomes_true, css, wait }

import ../touring { thrifty_drops, tour_after }
import ./hands { Hand, press_with, put_down }
import ./player { play }
import ./playing {
  column, drawn_at, gauges, her_x, hold, is_clock_waiting, layers, open_tour, set_off_without,
  start_run, tip,
}

with test_tabs

fn heat(tab: BrowserTab) -> Text { gauges(tab)[2] }

fn width_and_loss(tab: BrowserTab) -> Text { gauges(tab)[3..].join(", ") }

fn outermost(tab: BrowserTab) -> Text { tab.texts(css(".outermost b")).join("") }

fn expect_refusal(tab: BrowserTab) {
  before = (gauges(tab), layers(tab), tab.count(css(".litter")))
  expect tab.is_disabled("Put on")
  tab.press("e")
  expect (gauges(tab), layers(tab), tab.count(css(".litter"))) == before
}

// Takes her to within 30 cm of a spot by short taps, in something that grips.
fn go_to(tab: BrowserTab, meters: Int) {
  x = F64(meters * 100)
  while (x - her_x(tab)).abs() > 30.0 {
    gap = x - her_x(tab)
    hold(
      tab,
      if gap > 0.0 { "right" } else { "left" },
      if gap.abs() > 150.0 { 250ms } else { 100ms },
    )
    wait(600ms)
  }
}

test "before any peel, Put on is dimmed, and E doesn't even start the clock" {
  tab = start_run()
  expect_refusal(tab)
  wait(3s)
  expect gauges(tab) == ["1:00", "194 m", "0%", "260 cm", "$0 vs $50 fee"]
  expect is_clock_waiting(tab)
}

test "E or the button puts the raincoat back on, for 13% of heat, and she slides again" {
  set_time_limit(120s)
  hand = each(Hand.key("e"), Hand.mouse, Hand.finger(1), Hand.key("enter"))
  tab = start_run()
  tab.press("down")
  wait(1500ms)
  expect gauges(tab) == ["0:59", "194 m", "0%", "255 cm", "$18 vs $50 fee"]
  expect not tab.is_disabled("Put on")

  press_with(tab, hand, "Put on")
  expect gauges(tab) == ["0:59", "194 m", "13%", "260 cm", "$0 vs $50 fee"]
  expect layers(tab) == 30 and tab.count(css(".litter")) == 0
  expect outermost(tab) == "Yellow raincoat" and drawn_at(tab, ".her") == (700.0, -130.0)

  // The keys still work, though the button that had the focus is now dimmed. Asking for its box
  // makes this run in a real browser, where that could go wrong.
  expect tab.is_disabled("Put on") and tab.bounding_box("Put on").width > 0.0
  wait(200ms)
  hold(tab, "right", 1s)
  wait(1s)
  x = her_x(tab)
  wait(1s)
  expect her_x(tab) > x + 100.0 and gauges(tab)[0] == "0:56"
}

test "Peel and then Put on keeps her speed, so she ends up where she would have" {
  ends = [false, true].map(fumbles => {
    tab = start_run()
    tab.key_down("right")
    wait(1s)
    if fumbles {
      tab.press("down")
      expect layers(tab) == 29
      tab.press("e")
    }

    wait(1s)
    x = her_x(tab)
    tab.close()
    x
  })

  expect ends[0] == ends[1] and ends[0].is_near(1945.0, 1.0)
}

test "each press is one garment, however long it's held" {
  key = each("e", "enter")
  tab = start_run()
  for _ in 0..3 { tab.press("down") }
  expect width_and_loss(tab) == "236 cm, $66 vs $50 fee"

  put_down(tab, :key(key), "Put on")
  for _ in 0..10 {
    wait(200ms)
    tab.key_repeat(key)
  }

  tab.key_up(key)
  expect width_and_loss(tab) == "248 cm, $40 vs $50 fee" and outermost(tab) == "Padded jacket"
  tab.press(key)
  expect width_and_loss(tab) == "255 cm, $18 vs $50 fee"
  tab.press(key)
  expect width_and_loss(tab) == "260 cm, $0 vs $50 fee"
  expect_refusal(tab)
}

test "a pause takes no Put on, and neither does a browser's shortcut" {
  tab = start_run()
  tab.press("down")
  tab.press("ctrl+e")
  tab.press("escape")
  tab.press("e")
  tab.click("Keep going")
  expect outermost(tab) == "Wool sweater"
  tab.press("e")
  expect outermost(tab) == "Yellow raincoat"
}

test "a garment that's 4 m away is out of reach, until she goes back for it" {
  set_time_limit(120s)
  tab = start_run()
  tab.press("down")
  go_to(tab, 11)
  expect_refusal(tab)
  go_to(tab, 9)
  tab.press("e")
  expect outermost(tab) == "Yellow raincoat"
}

test "she has to fetch the sweater before the raincoat that she's standing on" {
  set_time_limit(120s)
  tab = start_run()
  tab.press("down")
  go_to(tab, 12)
  tab.press("down")
  go_to(tab, 7)
  expect_refusal(tab)

  go_to(tab, 12)
  tab.press("e")
  expect outermost(tab) == "Wool sweater"
  go_to(tab, 7)
  tab.press("e")
  expect outermost(tab) == "Yellow raincoat"
}

test "a garment that she puts on and peels again is listed once, where it last fell" {
  set_time_limit(120s)
  tab = start_run()
  tab.press("down")
  tab.press("e")
  expect becomes_true(3s, () => heat(tab) == "0%")
  play(tab, :by_the_tips)
  expect tab.has_text(css("figcaption"), "Off to Lisbon in 24 layers!")
  expect tab.is_visible("6 garments, worth $90") and tab.texts(css(".stars")) == ["★★☆"]
  expect column(tab, 1)[0] == "Yellow raincoat" and not column(tab, 1)[1..].has("Yellow raincoat")
  expect column(tab, 2)[0].starts_with("Down escalator")
}

test "a garment that she keeps on isn't in the lost property" {
  set_time_limit(120s)
  tab = start_run()
  tab.set_frame_rate(10)
  for key in ["down", "down", "e"] { tab.press(key) }
  wait(62s)
  expect column(tab, 1) == ["Yellow raincoat"] and tab.is_visible("1 garment, worth $18")
  expect tab.texts(css(".kept li"))[0] == "Wool sweater"
}

test "struggling into one garment too many wilts her, and dims Put on until she recovers" {
  tab = start_run(outer: [:tee, :sweater, :puffer, :tweed, :parka, :duvet])
  for _ in 0..6 { tab.press("down") }
  for expected in ["25%", "50%", "71%", "94%", "100%"] {
    tab.press("e")
    expect heat(tab) == expected
  }

  expect tip(tab) == "Too hot to move! Wait it out, or peel."
  wait(4s)
  expect_refusal(tab)
  wait(1s)
  tab.press("e")
  expect outermost(tab) == "Fun run T-shirt"
}

test "on a tour, she can take back what she dropped here, and nothing from an earlier airport" {
  set_time_limit(120s)
  tab = open_tour(saved: tour_after(thrifty_drops[..1]))
  set_off_without(tab, [:duvet])
  expect width_and_loss(tab) == "219 cm, $85 vs $300 fee"
  wait(1s)
  tab.click("Put on")
  expect width_and_loss(tab) == "235 cm, $47 vs $300 fee"
  expect_refusal(tab)
}

test "at the top of the elevator, a garment that lies before it is out of reach" {
  set_time_limit(120s)
  tab = start_run(flight: :reykjavik, outer: [:scarf, :sweater])
  go_to(tab, 19)
  tab.press("down")

  // The elevator starts at 21 m, and is down again 13 seconds after check-in.
  expect becomes_true(14s, () => gauges(tab)[0] == "0:57")
  hold(tab, "right", 400ms)
  wait(500ms)
  expect not tab.is_disabled("Put on")
  expect becomes_true(8s, () => drawn_at(tab, ".her").1 < -920.0)
  expect (her_x(tab) - drawn_at(tab, ".litter").0).abs() < 300.0
  expect_refusal(tab)
}
