import test_tabs { css, wait }

import ./player { play }
import ./playing { labels_of, layers, listed, marks, open_tour }
import ../touring { all_but_the_hoodie, thrifty_drops, tour_after }

with test_tabs

test "with nothing saved, the tour is number 1, at Dublin in all thirty" {
  set_time_limit(120s)
  tab = open_tour()
  expect tab.is_visible("No. 1 · Five flights") and tab.is_visible("The way through Dublin")
  expect listed(tab).size == 30 and tab.texts(css(".mirror text")) == ["260 cm"]
  expect tab.is_disabled("Suggest") and tab.texts(css(".opening")) == ["250 cm", "235 cm"]

  // The browser deals the same route as the tests of the rules do.
  expect tab.texts(css(".route > ol b")) == [
    "Rainy corridor", "Security", "Whiskey shop", "Rugby team's bags", "Slow elevator", "Gate 12",
  ]

  for label in ["Pleated skirt", "Tutu", "Padded jacket"] { tab.click("Wear outermost: {label}") }
  expect tab.texts(css(".forecast"))
    == ["To fit, her first layer must go: $26.", "To fit, her first 3 layers must go: $47."]
  expect marks(tab)
    == ["Padded jacket", "Off for Security: 248 cm", "Pleated skirt", "Off for Gate 12: 235 cm"]
}

test "Cairo starts as she boarded, and nothing there brings back what she lost" {
  set_time_limit(120s)
  saved = tour_after(thrifty_drops[..1])
  boarded = labels_of(saved.boardings[0].outfit.worn)
  tab = open_tour(saved: saved)
  expect listed(tab) == boarded and boarded.size == 27 and tab.is_disabled("Undo")
  expect tab.texts(css(".opening")) == ["225 cm", "210 cm"]

  for button in ["Shuffle", "Suggest", "Wear outermost: Ball gown"] {
    tab.click(button)
    expect listed(tab) != boarded and listed(tab).sorted() == boarded.sorted()
  }

  for _ in 0..3 { tab.click("Undo") }
  expect listed(tab) == boarded and tab.is_disabled("Undo")
}

test "on tour 11, Suggest keeps the raincoat and the ski pants out of Security's forecast at Lima" {
  set_time_limit(120s)
  tab = open_tour(
    saved: tour_after(
      [
        [:puffer, :tutu, :skirt, :tee, :poncho],
        [:duvet, :housecoat, :sundress],
        [:vest, :bridesmaid, :sweater, :hoodie],
        [:reindeer, :waders, :windbreaker, :scarf, :flamenco],
      ],
      number: 11,
    )
  )
  expect tab.texts(css(".mirror text")) == ["143 cm"]
  tab.click("Suggest")
  expect tab.texts(css(".forecast"))[0] == "To fit, her first 3 layers must go: $181."
  expect listed(tab)[..5]
    == ["Hawaiian shirt", "Overalls", "Down parka", "Yellow raincoat", "Ski pants"]
}

test "the doorways follow the width that she arrives at" {
  set_time_limit(120s)
  tab = open_tour(saved: tour_after([[:duvet, :parka]]))
  expect tab.texts(css(".mirror text")) == ["229 cm"]
    and tab.texts(css(".opening")) == ["219 cm", "204 cm"]
  expect tab.attribute(css(".measure"), "d") == "M-114.5 148v16m0-8h76.5M114.5 148v16m0-8h-76.5"
}

test "the routes still to come can be read, by keyboard too" {
  set_time_limit(120s)
  tab = open_tour(saved: tour_after(thrifty_drops[..1]))
  expect tab.texts(css(".ahead summary b")) == ["Mumbai", "Tokyo", "Lima"]
  tab.press_in(css(".ahead details:first-of-type summary"), "enter")
  expect tab.texts(css(".ahead [open] .fabric")) == ["Wool", "Floaty", "Wool"]
  expect tab.texts(css(".ahead [open] dt"))
    == ["Down escalator", "Spice market", "Moving walkway", "Security", "Slow elevator", "Gate 45"]
  expect tab.texts(css(".ahead [open] dd"))[..4] == [
    "escalator · Wool clings",
    "stairs · Floaty glides",
    "walkway",
    "10 cm under her arrival width",
  ]

  foreseen = tab.texts(css(".ahead [open] dt"))
  expect open_tour(saved: tour_after(thrifty_drops[..2])).texts(css(".route > ol b")) == foreseen
  expect open_tour(saved: tour_after(thrifty_drops[..4])).count(css(".ahead")) == 0
}

test "in the hoodie alone, both doorways take it" {
  set_time_limit(120s)
  tab = open_tour(saved: tour_after([all_but_the_hoodie]))
  expect tab.texts(css(".mirror text")) == ["70 cm"]
    and tab.texts(css(".opening")) == ["64 cm", "64 cm"]
  expect tab.texts(css(".forecast"))
    == ["To fit, her first layer must go: $3.", "To fit, her first layer must go: $3."]
  expect marks(tab) == ["Her ex's hoodie", "Off for Security: 64 cm", "Off for Gate 3: 64 cm"]
}

test "in the leotard alone, the list is empty and she fits" {
  set_time_limit(120s)
  tab = open_tour(saved: tour_after([all_but_the_hoodie, [:hoodie]]))
  expect tab.is_visible("The way through Mumbai") and listed(tab) == [] and marks(tab) == []
  expect tab.texts(css(".opening")) == ["64 cm", "64 cm"]
  expect tab.texts(css(".forecast")) == ["She fits.", "She fits."]
}

type Setback = missed | start_over | change_the_order | reload

test "an attempt's drops are forgotten unless she boards" {
  set_time_limit(120s)
  var saved = tour_after(thrifty_drops[..1])
  saved.reorder([:duvet])
  tab = open_tour(saved: saved)
  tab.click("Run for the gate")
  tab.press("down")
  expect tab.texts(css(".lost dd")) == ["$85 vs $300 fee"]
    and tab.texts(css(".clock dd")) == ["1:20"]

  setback = each(Setback.all)
  match setback {
    :missed => {
      wait(82s)
      expect tab.is_visible("3 garments, worth $47") and tab.count(css(".kept li")) == 27
      tab.click("Change the order")
    }
    :reload => tab.reload()
    :start_over | :change_the_order => {
      tab.press("escape")
      tab.click(if setback == :start_over { "Start over" } else { "Change the order" })
    }
  }

  if setback != :start_over {
    expect tab.is_visible("The way through Cairo")
      and listed(tab) == labels_of(saved.packing.layers)
    tab.click("Run for the gate")
  }

  expect tab.texts(css(".lost dd")) == ["$47 vs $300 fee"] and layers(tab) == 27
  expect tab.texts(css(".outermost b")) == ["Duvet with sleeves"] and tab.count(css(".litter")) == 0
}

test "the tour and its order are kept through a single flight, which has all thirty, and a reload" {
  set_time_limit(120s)
  tab = open_tour(saved: tour_after(thrifty_drops[..1]))
  tab.click("Wear outermost: Duvet with sleeves")
  (order, saved) = (listed(tab), tab.stored(:local, "tour"))

  tab.click(css(".flight b", text: "Lisbon"))
  tab.click("Run for the gate")
  expect layers(tab) == 30 and tab.texts(css(".lost dd")) == ["$0 vs $50 fee"]
  play(tab, :by_the_tips)
  expect tab.has_text(css("figcaption"), "Off to Lisbon in 24 layers!")

  tab.reload()
  tab.click(css(".flight b", text: "World tour"))
  expect listed(tab) == order
    and order[0] == "Duvet with sleeves"
    and tab.stored(:local, "tour") == saved
}

test "a saved tour that can't be read starts again at Dublin" {
  set_time_limit(120s)
  tab = open_tour(saved: tour_after(thrifty_drops[..1]))
  good = tab.stored(:local, "tour") else panic("nothing was saved")
  tab.store(
    :local,
    "tour",
    each("", "null", "[]", good.first_bytes(90), good.replace("tutu", "gown")),
  )
  tab.reload()
  expect tab.is_visible("The way through Dublin") and listed(tab).size == 30
}

test "each airport has its own skyline and its own sky" {
  set_time_limit(120s)
  var skies = Set<Text?>()
  for i, name in ["dublin", "cairo", "mumbai", "tokyo", "lima"] {
    tab = open_tour(saved: tour_after(thrifty_drops[..i]))
    tab.click("Run for the gate")
    expect tab.count(css(".skyline")) > 0 and tab.count(css(".skyline:not(.skyline-{name})")) == 0
    skies.add(tab.attribute(css("#sky stop:first-child"), "stop-color"))
    tab.close()
  }

  expect skies.size == 5
}
