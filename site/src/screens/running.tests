import test_tabs { css, wait }

import ../garments { Garment }
import ./playing {
  drawn_at, gauges, her_x, hold, is_clock_waiting, layers, start_run, tip, wait_for_tip,
}

with test_tabs

test "she stops dead in wool, and slides on in a raincoat" {
  outer = each(Garment.sweater, Garment.raincoat)
  tab = start_run(outer: [outer])
  hold(tab, "right", 1s)
  wait(1s)
  stopped_at = her_x(tab)
  wait(1s)
  expect stopped_at > 900.0
  expect (her_x(tab) == stopped_at) == (outer == :sweater)
}

test "Space hops, and she lands again" {
  tab = start_run()
  tab.press("space")
  wait(400ms)
  expect drawn_at(tab, ".her").1 < -230.0
  wait(1s)
  expect drawn_at(tab, ".her").1.is_near(-130.0, 0.01)
}

test "every key does what the README says" {
  set_time_limit(120s)
  (key, right, up, worn) = each(
    ("right", 1.0, false, 30),
    ("d", 1.0, false, 30),
    ("left", -1.0, false, 30),
    ("a", -1.0, false, 30),
    ("up", 0.0, true, 30),
    ("w", 0.0, true, 30),
    ("space", 0.0, true, 30),
    ("down", 0.0, false, 29),
    ("s", 0.0, false, 29),
  )
  tab = start_run()
  hold(tab, key, 400ms)
  (x, y) = drawn_at(tab, ".her")
  expect (x - 700.0).clamp(-1.0, 1.0) == right and (y < -200.0) == up
  expect layers(tab) == worn
}

test "Back and Run together keep her still and cool while the clock runs, until Back is let go" {
  tab = start_run()
  tab.key_down("left")
  tab.key_down("right")
  wait(2s)
  expect her_x(tab) == 700.0 and gauges(tab)[..3] == ["0:58", "194 m", "0%"]
  tab.key_up("left")
  wait(1s)
  expect her_x(tab) > 900.0
}

test "the right mouse button doesn't peel, or start the clock" {
  tab = start_run()
  wait(1s)
  tab.right_click("Peel")
  wait(2s)
  expect gauges(tab) == ["1:00", "194 m", "0%", "260 cm", "$0 vs $50 fee"]
}

test "Enter held on the Peel button takes one layer, and a browser's shortcut takes none" {
  tab = start_run()
  tab.press("ctrl+s")
  expect layers(tab) == 30
  tab.focus("Peel")
  tab.key_down("enter")
  tab.key_repeat("enter")
  expect layers(tab) == 29
}

test "a held key peels one layer, and she's drawn smaller in the next" {
  tab = start_run()
  expect tab.attribute(css(".her .bulk"), "transform") == "scale(1.3)"
  tab.key_down("down")
  tab.key_repeat("down")
  tab.key_repeat("down")
  expect layers(tab) == 29
  expect tab.attribute(css(".her .bulk"), "transform") == "scale(1.275)"
  expect tab.attribute(css(".her .bundle > circle:first-child"), "fill") == "#e8794a"
}

test "a pause stops her, takes no peeling, and lets go of the keys" {
  tab = start_run(outer: [:sweater])
  tab.key_down("right")
  wait(1s)
  tab.press("escape")
  paused_at = her_x(tab)
  tab.press("down")
  wait(2s)
  expect her_x(tab) == paused_at and layers(tab) == 30

  tab.click("Keep going")
  expect is_clock_waiting(tab)
  tab.press("up")
  wait(4s)
  expect paused_at < her_x(tab) < paused_at + 600.0
}

test "starting over puts everything back on" {
  tab = start_run()
  tab.press("down")
  hold(tab, "right", 1s)
  tab.click("Pause")
  tab.click("Start over")
  expect her_x(tab) == 700.0 and layers(tab) == 30
}

test "a doorway's lamp turns green once she fits it" {
  tab = start_run()
  expect tab.texts(css(".arch")) == ["250 cm", "225 cm"]
  expect drawn_at(tab, ".arch:last-child") == (19900.0, 210.0 - 225.0)
  tab.press("down")
  expect tab.count(css(".arch.fits")) == 0
  tab.press("down")
  expect tab.texts(css(".arch.fits")) == ["250 cm"]
}

test "a garment stays on the floor where she dropped it" {
  tab = start_run(outer: [:scarf, :sweater])
  hold(tab, "right", 1s)
  dropped_at = her_x(tab)
  tab.press("down")
  hold(tab, "right", 1s)
  expect drawn_at(tab, ".litter") == (dropped_at.floor(), 0.0)
  expect her_x(tab) > dropped_at + 300.0
}

test "a garment that's dropped on a slope lies on the slope" {
  tab = start_run(outer: [:scarf, :sweater])
  hold(tab, "right", 4s)
  tab.press("down")

  // The corridor falls by 3 m between 17 m and 33 m.
  (x, y) = drawn_at(tab, ".litter")
  expect 2000.0 < x < 3300.0 and y.is_near((x - 1700.0) * 300.0 / 1600.0, 0.01)
  expect tab.attribute(css(".litter path:first-child"), "fill") == "#2fa58b"
}

test "a long gap between frames costs her a tenth of a second at most" {
  tab = start_run()
  tab.set_frame_rate(2)
  tab.press("up")
  wait(13s)
  expect gauges(tab)[0] == "0:58"
}

test "an exact fit counts as a fit" {
  tab = start_run(outer: [:ski_pants])
  tab.press("down")
  expect tab.texts(css(".width dd")) == ["250 cm"] and tab.texts(css(".arch.fits")) == ["250 cm"]
}

test "the clock waits for her first move, and the gauges follow her" {
  tab = start_run()
  wait(3s)
  expect gauges(tab) == ["1:00", "194 m", "0%", "260 cm", "$0 vs $50 fee"]

  tab.click("Peel")
  tab.click("Peel")
  wait(2500ms)
  expect gauges(tab) == ["0:58", "194 m", "0%", "248 cm", "$40 vs $50 fee"]
  expect tab.texts(css(".outermost b")) == ["Padded jacket"]
  expect tab.texts(css(".stack-card li")) == ["glides", "breathes", "glides"]

  // What's left has a warmth of 118, which heats her by 6.2 a second.
  hold(tab, "right", 2s)
  expect gauges(tab)[2] is "12%" | "13%"
  expect gauges(tab)[1] == "{((20050.0 - her_x(tab)) / 100.0).ceil()} m"
}

test "the Dropped gauge turns red once the third star has gone" {
  (outer, is_red) = each(([Garment.overalls, :waders], false), ([Garment.denim, :bridesmaid], true))
  tab = start_run(outer: outer)
  for _ in outer { tab.press("down") }
  expect (tab.count(css(".lost.alarming")) == 1) == is_red
}

test "the clock turns red at 0:10" {
  set_time_limit(120s)
  tab = start_run()
  tab.set_frame_rate(10)
  tab.press("up")
  wait(49500ms)
  expect gauges(tab)[0] == "0:11" and tab.count(css(".clock.alarming")) == 0
  wait(1s)
  expect gauges(tab)[0] == "0:10" and tab.count(css(".clock.alarming")) == 1
}

test "the leotard stays on" {
  tab = start_run()
  for _ in 0..31 { tab.press("down") }
  expect tab.is_visible("Just her leotard") and tab.is_disabled("Peel")
  expect gauges(tab)[3..] == ["64 cm", "$1,320 vs $50 fee"] and tab.count(css(".litter")) == 30
}

test "one finger runs while another peels, and an interrupted touch lets go" {
  tab = start_run(outer: [:scarf, :sweater])
  wait(1s)
  tab.finger_down("Run", 10.0, 10.0)
  tab.finger_down("Peel", 10.0, 10.0, finger: 2)
  tab.finger_up(finger: 2)
  wait(1s)
  expect her_x(tab) > 1000.0 and tab.count(css(".litter")) == 1

  tab.cancel_touch()
  wait(1s)
  stopped_at = her_x(tab)
  wait(1s)
  expect her_x(tab) == stopped_at
}

test "a mouse that slides off Run still lets go of it" {
  tab = start_run()
  wait(1s)
  tab.point_at("Run", 10.0, 10.0)
  tab.pointer_down()
  expect tab.count(css(".key.held")) == 1
  tab.point_at(css(".tip"), 5.0, 5.0)
  tab.pointer_up()
  expect tab.count(css(".key.held")) == 0
}

test "leaving the tab pauses the run" {
  tab = start_run()
  tab.key_down("right")
  wait(1s)
  tab.hide()
  wait(2m)
  tab.show()
  expect tab.is_visible("Keep going") and gauges(tab)[0] is "0:59" | "1:00"
}

test "the sound stays off after a reload, and Space on its button hops and doesn't press it" {
  tab = start_run(has_sound: true)
  tab.press("down")
  tab.click("Turn sound off")
  tab.press("space")
  wait(300ms)
  expect drawn_at(tab, ".her").1 < -200.0
  tab.reload()
  tab.click("Run for the gate")
  expect tab.is_visible("Turn sound on")
}

test "whoever is told to hold Hop at the Tour group is told to let go on the escalator" {
  set_time_limit(120s)
  tab = start_run(flight: :singapore)
  tab.set_frame_rate(10)
  tab.key_down("right")
  wait_for_tip(tab, "Hold Hop")
  tab.key_down("up")
  wait_for_tip(tab, "to reach something that clings!")
  tab.press("down")
  expect tip(tab) == "Let go of Hop! Wool climbs without it."

  // The escalator runs from 54 m to 76 m.
  expect 5400.0 < her_x(tab) < 7600.0
}

test "the tip to let go of Hop stays until the last key or button is let go, and no longer" {
  set_time_limit(120s)
  let_go = "Let go of Hop! Wool climbs without it."
  plain = "Wait for the ride, or roll up the wall in wool."
  tab = start_run(flight: :reykjavik, outer: [:sweater])
  tab.set_frame_rate(10)
  for key in ["right", "w", "space"] { tab.key_down(key) }
  wait_for_tip(tab, let_go)
  expect 1500.0 < her_x(tab) < 1600.0 and tab.count(css(".urged, .urgent")) == 0

  tab.key_up("w")
  expect tip(tab) == let_go
  tab.key_up("space")
  expect tip(tab) == plain

  tab.focus("Hop")
  tab.key_down("enter")
  expect tip(tab) == let_go
  tab.key_up("enter")
  expect tip(tab) == plain

  tab.finger_down("Hop", 10.0, 10.0)
  expect tip(tab) == let_go
  tab.finger_up()
  expect tip(tab) == plain
}

test "a held Escape pauses once, and held again it resumes once" {
  set_time_limit(120s)
  repeats = each(1, 2, 5)
  tab = start_run()
  hold(tab, "right", 2s)
  (x, clock) = (her_x(tab), gauges(tab)[0])

  for is_paused in [true, false] {
    tab.key_down("escape")
    for _ in 0..repeats {
      tab.key_repeat("escape")
      expect tab.is_visible("Keep going") == is_paused
    }

    tab.key_up("escape")
    wait(2s)
    expect tab.is_visible("Keep going") == is_paused
  }

  expect her_x(tab) == x and gauges(tab)[0] == clock
}

type Aside = nothing | tab_away | click_words | hold_shift | click_button | hide_tab

test "whatever happens while a key is held, its repeats neither pause nor resume" {
  set_time_limit(240s)
  key = each("escape", "space")
  tab = start_run()
  tab.set_frame_rate(4)
  var is_paused = false

  for aside in Aside.all {
    for _ in 0..2 {
      // Space is Hop, so it's pressed while she's free to run.
      if key == "space" and is_paused {
        tab.press("escape")
        is_paused = false
      }

      tab.key_down(key)
      if key == "escape" { is_paused = not is_paused }
      wait(600ms)
      match aside {
        :nothing => {}
        :tab_away => tab.press("tab")
        :click_words => tab.click(css(if is_paused { "dialog h2" } else { ".tip" }))
        :hold_shift => tab.key_down("shift")
        :click_button => {
          tab.click(if is_paused { "Keep going" } else { "Pause" })
          is_paused = not is_paused
        }
        :hide_tab => {
          tab.hide()
          tab.show()
          is_paused = is_paused or key == "space"
        }
      }

      for _ in 0..3 {
        tab.key_repeat(key)
        expect (aside, tab.is_visible("Keep going")) == (aside, is_paused)
      }

      tab.key_up(key)
      if aside == :hold_shift { tab.key_up("shift") }
      expect (aside, tab.is_visible("Keep going")) == (aside, is_paused)
    }
  }
}
