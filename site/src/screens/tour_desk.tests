import json
import test_tabs { BrowserTab, css }

import ../saved_tour { saved_form }
import ../tour { Tour }
import ../touring { thrifty_drops, tour_after }
import ./player { play }
import ./playing { column, listed, open_tour, set_off_without }

with test_tabs

fn enter_number(tab: BrowserTab, typed: Str) {
  tab.type("Tour number", typed)
  tab.press("enter")
}

fn tile(tab: BrowserTab) -> List<Text> { tab.texts(css("[role=tab]:last-child .flight > *")) }

test "anything but a number from 1 to 9999 is refused, and changes nothing" {
  set_time_limit(120s)
  tab = open_tour(saved: tour_after(thrifty_drops[..1]))
  saved = tab.stored(:local, "tour")
  for typed in ["0", "10000", "1.5", "abc", "", "-3", "1e3", "1 2", "99999999999999999999"] {
    enter_number(tab, typed)
    expect tab.is_visible("A tour's number is a whole number from 1 to 9999.")

    // Its own number is no change either.
    enter_number(tab, " 1 ")
    expect tab.count(css("#refusal, dialog")) == 0 and tab.stored(:local, "tour") == saved
  }
}

test "a typed number brings its own routes and its own best" {
  set_time_limit(120s)
  tab = open_tour()
  tab.store(:local, "records", `{"best":{"tour 9999":{"lost_value":300,"seconds":250.0}}}`)
  first_route = tab.texts(css(".route > ol b"))
  enter_number(tab, "9999")
  expect tile(tab) == ["No. 9999 · Five flights", "World tour", "★★☆"]
  expect tab.texts(css(".route > ol b")) != first_route and tab.is_disabled("Suggest")

  tab.reload()
  expect tab.value("Tour number") == "9999"
  enter_number(tab, "1")
  expect tile(tab)[2] == "☆☆☆" and tab.texts(css(".route > ol b")) == first_route
}

type Restart = same_number | drawn_number | typed_number

fn restart_by(tab: BrowserTab, way: Restart) {
  match way {
    :same_number => tab.press_in("Restart tour", "enter")
    :drawn_number => tab.press_in("New tour", "enter")
    :typed_number => enter_number(tab, "42")
  }
}

test "every way of starting again asks first if the tour is partway" {
  set_time_limit(120s)
  way = each(Restart.all)
  tab = open_tour(saved: tour_after(thrifty_drops[..1]))
  saved = tab.stored(:local, "tour")
  restart_by(tab, way)
  tab.click("Keep this tour")
  expect tab.stored(:local, "tour") == saved and tab.value("Tour number") == "1"
  expect tab.is_visible("Lost property: $47") and listed(tab).size == 27

  restart_by(tab, way)
  tab.click("Start again")
  expect tab.texts(css(".desk [aria-current]")) == ["Dublin"] and listed(tab).size == 30
  expect tab.is_visible("Lost property: $0")
    and (tab.value("Tour number") == "1") == (way == :same_number)
}

test "nothing is asked before the first boarding or after the last, and Undo stops at a restart" {
  set_time_limit(120s)
  tab = open_tour(saved: tour_after(thrifty_drops))
  tab.click("Restart tour")
  for button in ["Shuffle", "Suggest", "Restart tour"] { tab.click(button) }
  expect tab.count(css("dialog")) == 0 and listed(tab).size == 30 and tab.is_disabled("Undo")
}

test "a restart asks even if this tab hasn't heard of another's boarding" {
  set_time_limit(120s)
  tab = open_tour()
  tab.store(
    :local,
    "tour",
    json.encode(saved_form(tour_after(thrifty_drops[..4]))),
    is_heard: false,
  )
  tab.click("Restart tour")
  expect tab.is_visible("Give up this tour?")
}

test "a run's boarding changes nothing if another tab has started again, even at the same spot" {
  set_time_limit(480s)
  (runner, other) = (open_tour(saved: Tour(11)), open_tour())
  set_off_without(runner, thrifty_drops[0])
  restart_by(other, each(Restart.same_number, Restart.typed_number))
  saved = other.stored(:local, "tour")
  play(runner, :without_peeling)
  expect runner.is_visible("This tour has moved on in another tab.")
  expect runner.count(css(".photo .traveler")) == 1 and other.stored(:local, "tour") == saved
}

test "what she has lost so far can be read while she dresses" {
  set_time_limit(120s)
  tab = open_tour(saved: tour_after(thrifty_drops[..2]))
  tab.press_in("Lost property: $99", "enter")
  expect column(tab, 1).size == 5 and Set.of(column(tab, 1) + listed(tab)).size == 30
  tab.press("escape")
  expect tab.count(css("dialog")) == 0
}
