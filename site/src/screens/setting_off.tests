// The first half second of a run, when a tap may be the second half of the one that began it.
import test_tabs { BrowserTab, css, wait }

import ./hands { Hand, lift, put_down }
import ./playing { gauges, her_x, is_clock_waiting, layers, open_tour, start_run }

with test_tabs

const untouched: List<Text> = ["1:00", "194 m", "0%", "260 cm", "$0 vs $50 fee"]
const phone = (390, 844)

test "a tap on Peel just after setting off or starting over does nothing, and a later one peels" {
  set_time_limit(120s)
  tab = start_run(window: phone, hand: :finger(1))
  for _ in 0..2 {
    wait(150ms)
    tab.tap("Peel")
    wait(2s)
    expect gauges(tab) == untouched
    tab.tap("Peel")
    expect gauges(tab)[3..] == ["255 cm", "$18 vs $50 fee"]
    tab.tap("Pause")
    wait(1s)
    tab.tap("Start over")
  }

  wait(150ms)
  tab.press("down")
  expect gauges(tab)[3..] == ["255 cm", "$18 vs $50 fee"]
}

test "a finger that lands early and stays counts on Run from half a second, and never on Peel" {
  set_time_limit(120s)
  button = each("Run", "Peel")
  tab = start_run(window: phone, hand: :finger(1))
  wait(150ms)
  tab.finger_down(button, 20.0, 40.0)
  wait(250ms)
  expect her_x(tab) == 700.0
  wait(300ms)
  expect (her_x(tab) > 700.0) == (button == "Run")
  wait(2s)
  tab.finger_up()
  expect (gauges(tab) == untouched) == (button == "Peel") and tab.count(css(".litter")) == 0
}

type Way = from_the_first_screen | on_a_tour | start_over | run_it_again

fn begin(way: Way) -> BrowserTab {
  tab = if way == :on_a_tour { open_tour() } else { start_run() }
  match way {
    :from_the_first_screen => {}
    :on_a_tour => tab.click("Run for the gate")
    :start_over => {
      wait(300ms)
      tab.press("escape")
      tab.click("Start over")
    }
    :run_it_again => {
      tab.set_frame_rate(10)
      tab.press("up")
      wait(62s)
      tab.click("Run it again")
    }
  }

  tab
}

test "however a run begins, no tap or click counts for half a second, and the keys do" {
  set_time_limit(240s)
  tab = begin(each(Way.all))
  for time in [0ms, 240ms, 240ms] {
    wait(time)
    for button in ["Back", "Run", "Hop", "Peel"] {
      tab.tap(button)
      tab.click(button)
      expect is_clock_waiting(tab) and layers(tab) == 30
    }
  }

  // A key starts the clock, but doesn't cut the half second short.
  tab.press("down")
  tab.press_in("Peel", "enter")
  for button in ["Put on", "Peel"] {
    tab.tap(button)
    tab.click(button)
    expect not is_clock_waiting(tab) and layers(tab) == 28
  }

  wait(40ms)
  expect tab.count(css(".key.held")) == 0
  tab.tap("Put on")
  expect layers(tab) == 29
  tab.click("Peel")
  expect layers(tab) == 28
}

type Meanwhile = nothing | lets_go | presses_a_key | pauses

test "an early press counts from half a second just if it steers or hops, and is still held" {
  set_time_limit(240s)
  (hand, meanwhile) = (each(Hand.finger(1), Hand.mouse), each(Meanwhile.all))
  tab = start_run()
  for button in ["Back", "Run", "Hop", "Peel"] {
    wait(100ms)
    put_down(tab, hand, button)
    wait(100ms)
    match meanwhile {
      :nothing => {}
      :lets_go => lift(tab, hand)
      :presses_a_key => tab.press("down")
      :pauses => for _ in 0..2 { tab.press("escape") }
    }

    wait(280ms)
    expect tab.count(css(".key.held")) == 0 and her_x(tab) == 700.0
    wait(40ms)
    counts = button != "Peel" and meanwhile is :nothing | :presses_a_key
    expect tab.count(css(".key.held")) == (if counts { 1 } else { 0 })
    expect tab.count(css(".held[aria-label=\"{button}\"]")) == tab.count(css(".key.held"))
    expect is_clock_waiting(tab) == (not counts and meanwhile != :presses_a_key)

    if meanwhile != :lets_go { lift(tab, hand) }
    expect tab.count(css(".key.held")) == 0
    expect layers(tab) == (if meanwhile == :presses_a_key { 29 } else { 30 })
    tab.press("escape")
    tab.click("Start over")
  }
}

test "resuming from a pause has no wait, however soon it comes" {
  tab = start_run()
  wait(each(100ms, 2s))
  tab.press("escape")
  tab.click("Keep going")
  tab.click("Peel")
  expect layers(tab) == 29
}
