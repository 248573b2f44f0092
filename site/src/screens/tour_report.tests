import test_tabs { css, wait }

import ../tour { Tour }
import ../touring { thrifty_drops, tour_after }
import ./playing { column, listed, open_tour, run_to_the_gate, set_off_without }

with test_tabs

// Each flight of this tour can be caught with just the thrifty drops.
const number = 11

test "a boarding's report has her photo and her losses, no stars, and only the way on" {
  set_time_limit(240s)
  tab = open_tour(saved: Tour(number))
  for label in ["Pleated skirt", "Tutu", "Padded jacket"] { tab.click("Wear outermost: {label}") }
  order = listed(tab)
  expect not tab.is_disabled("Undo")
  tab.click("Run for the gate")
  for _ in 0..3 { tab.press("down") }
  run_to_the_gate(tab)

  expect tab.has_text(css("figcaption"), "Off to Cairo in 27 layers!")
  expect tab.count(css(".stars, .stamp")) == 0
    and tab.texts(css("header button")) == ["On to Cairo"]
  expect tab.texts(css(".reckoning")) == ["So far she has lost $47 of clothes, against a $300 fee."]
  expect column(tab, 1) == order[..3] and tab.texts(css(".kept li")) == order[3..]
  expect column(tab, 2).all(spot => spot == "Dublin: Check-in, 7 m")

  tab.press("tab")
  tab.press("enter")
  expect tab.is_visible("The way through Cairo") and listed(tab) == order[3..]
  expect tab.texts(css(".opening")) == ["225 cm", "210 cm"] and tab.is_disabled("Undo")
  tab.click("Run for the gate")
  expect tab.texts(css(".heat dt + dd")) == ["0%"]
}

test "a boarding is final even if the page is reloaded before its report" {
  set_time_limit(120s)
  tab = open_tour(saved: Tour(number))
  set_off_without(tab, thrifty_drops[0])
  run_to_the_gate(tab, until: "Say cheese!")
  tab.reload()
  expect tab.is_visible("The way through Cairo") and listed(tab).size == 27
}

test "a missed flight can be run again, in all that she arrived in" {
  set_time_limit(120s)
  tab = open_tour(saved: tour_after(thrifty_drops[..1]))
  set_off_without(tab, [:duvet])
  wait(82s)
  expect tab.texts(css("h1")) == ["The plane left without her"] and tab.count(css(".stars")) == 0
  expect column(tab, 1) == ["Padded jacket", "Tutu", "Pleated skirt"]
  tab.click("Run it again")
  expect tab.texts(css(".lost dd")) == ["$47 vs $300 fee"] and tab.count(css(".her .collar")) == 27
}

test "when two tabs run for one flight, only the first boarding counts" {
  set_time_limit(240s)
  (first, second) = (open_tour(saved: Tour(number)), open_tour())
  set_off_without(first, thrifty_drops[0])
  set_off_without(second, [:duvet, :parka], then: [:bridesmaid])
  second.press("escape")
  run_to_the_gate(first)
  expect first.has_text(css("figcaption"), "Off to Cairo in 27 layers!")
  saved = first.stored(:local, "tour")

  second.click("Keep going")
  run_to_the_gate(second)
  expect second.is_visible("This tour has moved on in another tab.")
  expect second.has_text(css("figcaption"), "This one doesn't count.")
  expect second.stored(:local, "tour") == saved

  second.click("Back to the tour")
  expect second.is_visible("The way through Cairo") and listed(second).size == 27
  second.click("Run for the gate")
  expect second.texts(css(".lost dd")) == ["$47 vs $300 fee"]
}

test "a change of order in another tab doesn't stop a boarding, but Start over there can't undo it" {
  set_time_limit(120s)
  (first, second) = (open_tour(saved: Tour(number)), open_tour())
  set_off_without(first, thrifty_drops[0])
  set_off_without(second, [:gown])
  second.press("escape")
  run_to_the_gate(first)
  expect first.has_text(css("figcaption"), "Off to Cairo in 27 layers!")

  second.click("Start over")
  expect second.is_visible("This tour has moved on in another tab.")
  expect second.is_visible("The way through Cairo")
    and listed(second) == first.texts(css(".kept li"))
}

test "a tour goes on in a browser that has no room to save it" {
  set_time_limit(120s)
  tab = open_tour()
  tab.set_storage_full(true)
  for city in ["Cairo", "Mumbai"] {
    tab.click("Run for the gate")
    for _ in 0..30 { tab.press("down") }
    run_to_the_gate(tab)
    tab.click("On to {city}")
    expect tab.is_visible("The way through {city}")
  }
}
