import test_tabs { css, wait }

import ../garments { Garment }
import ../tour { Tour }
import ../touring { all_but_the_hoodie, thrifty_drops, tour_after }
import ./player { play, play_until }
import ./playing {
  column, expect_stamp_to_be_off_her, fills, labels_of, layers, listed, open_tour, set_off_without,
}

with test_tabs

// Each flight of this tour can be caught with just the thrifty drops.
const number = 11

test "a boarding's report has her photo and her losses, no stars, and only the way on" {
  set_time_limit(480s)
  tab = open_tour(saved: Tour(number))
  for label in ["Pleated skirt", "Tutu", "Padded jacket"] { tab.click("Wear outermost: {label}") }
  order = listed(tab)
  expect not tab.is_disabled("Undo")
  tab.click("Run for the gate")
  for _ in 0..3 { tab.press("down") }
  play(tab, :without_peeling)

  expect tab.has_text(css("figcaption"), "Off to Cairo in 27 layers!")
  expect tab.count(css(".stars, .stamp")) == 0
    and tab.texts(css("header button")) == ["On to Cairo"]
  expect tab.texts(css(".reckoning")) == ["So far she has lost $47 of clothes, against a $300 fee."]
  expect column(tab, 1) == order[..3] and tab.texts(css(".kept li")) == order[3..]
  expect column(tab, 2).all(spot => spot == "Dublin: Check-in, 7 m")

  tab.press("tab")
  tab.press("enter")
  expect tab.is_visible("The way through Cairo") and listed(tab) == order[3..]
  expect tab.texts(css(".opening")) == ["225 cm", "210 cm"] and tab.is_disabled("Undo")
  tab.click("Run for the gate")
  expect tab.texts(css(".heat dt + dd")) == ["0%"]
}

test "a boarding is final even if the page is reloaded before its report" {
  set_time_limit(480s)
  tab = open_tour(saved: Tour(number))
  set_off_without(tab, thrifty_drops[0])
  play_until(tab, :without_peeling, () => tab.is_visible("Say cheese!"))
  tab.reload()
  expect tab.is_visible("The way through Cairo") and listed(tab).size == 27
}

test "a missed flight can be run again, in all that she arrived in" {
  set_time_limit(480s)
  tab = open_tour(saved: tour_after(thrifty_drops[..1]))
  set_off_without(tab, [:duvet])
  wait(82s)
  expect tab.texts(css("h1")) == ["The plane left without her"] and tab.count(css(".stars")) == 0
  expect column(tab, 1) == ["Padded jacket", "Tutu", "Pleated skirt"]
  tab.click("Run it again")
  expect tab.texts(css(".lost dd")) == ["$47 vs $300 fee"] and layers(tab) == 27
}

test "when two tabs run for one flight, only the first boarding counts" {
  set_time_limit(480s)
  (first, second) = (open_tour(saved: Tour(number)), open_tour())
  set_off_without(first, thrifty_drops[0])
  set_off_without(second, [:duvet, :parka], then: [:bridesmaid])
  second.press("escape")
  play(first, :without_peeling)
  expect first.has_text(css("figcaption"), "Off to Cairo in 27 layers!")
  saved = first.stored(:local, "tour")

  second.click("Keep going")
  play(second, :without_peeling)
  expect second.is_visible("This tour has moved on in another tab.")
  expect second.has_text(css("figcaption"), "This one doesn't count.")
  expect second.stored(:local, "tour") == saved

  second.click("Back to the tour")
  expect second.is_visible("The way through Cairo") and listed(second).size == 27
  second.click("Run for the gate")
  expect second.texts(css(".lost dd")) == ["$47 vs $300 fee"]
}

test "a flight that's missed after the tour has moved on has an empty seat, and only the way back" {
  set_time_limit(480s)
  (runner, other) = (open_tour(saved: Tour(number)), open_tour())
  set_off_without(runner, [:duvet])
  other.click("Restart tour")
  wait(82s)
  expect runner.texts(css("h1, .reckoning, .hint, header button")) == [
    "This tour has moved on in another tab.",
    "So this run changes nothing.",
    "Back to the tour",
  ]
  expect runner.texts(css("figcaption")) == ["Wish you were here."]
  expect runner.count(css(".stars, .lost-property, .kept")) == 0
}

test "a change of order in another tab doesn't stop a boarding, but Start over there can't undo it" {
  set_time_limit(480s)
  (first, second) = (open_tour(saved: Tour(number)), open_tour())
  set_off_without(first, thrifty_drops[0])
  set_off_without(second, [:gown])
  second.press("escape")
  play(first, :without_peeling)
  expect first.has_text(css("figcaption"), "Off to Cairo in 27 layers!")

  second.click("Start over")
  expect second.is_visible("This tour has moved on in another tab.")
  expect second.is_visible("The way through Cairo")
    and listed(second) == first.texts(css(".kept li"))
}

test "a tour goes on in a browser that has no room to save it" {
  set_time_limit(480s)
  tab = open_tour()
  tab.set_storage_full(true)
  for city in ["Cairo", "Mumbai"] {
    tab.click("Run for the gate")
    for _ in 0..30 { tab.press("down") }
    play(tab, :without_peeling)
    tab.click("On to {city}")
    expect tab.is_visible("The way through {city}")
  }

  tab.click("Restart tour")
  tab.click("Keep this tour")
  expect tab.is_visible("The way through Mumbai")
}

test "a whole tour ends with five photos, its lost property, its stars and a best" {
  set_time_limit(480s)
  tab = open_tour(saved: Tour(number))
  var seconds = 0.0, collars = List<List<Text>>()
  for i, city in ["Cairo", "Mumbai", "Tokyo", "Lima"] {
    set_off_without(tab, thrifty_drops[i])
    play(tab, :without_peeling)
    expect tab.count(css(".stars, .stamp")) == 0 and column(tab, 1).size == [3, 5, 8, 12][i]
    time = tab.texts(css("figcaption small"))[0].cut_text("boarded in ").1?.strip_suffix(" s")
    seconds += time?.to_float() else panic("it has another form")
    collars.push(fills(tab, ".photo .collar"))
    tab.click("On to {city}")
    expect tab.count(css(".earned, .best")) == 0
  }

  set_off_without(tab, thrifty_drops[4])
  set_off = Clock.now()
  play(tab, :without_peeling)
  seconds += F64((Clock.now() - set_off).ms()) / 1000.0 - 1.5

  expect tab.texts(css("figcaption > *")) == [
    "Dublin", "27 layers · 235 cm", "Cairo", "25 layers · 210 cm", "Mumbai", "22 layers · 185 cm",
    "Tokyo", "18 layers · 160 cm", "Lima", "12 layers · 135 cm",
  ]
  for i, then in collars {
    expect fills(tab, "figure:nth-child({i + 1}) .collar") == then
  }

  expect tab.attribute(css("figure:last-child .bulk"), "transform") == "scale(0.675)"

  expect tab.is_visible("12 garments, worth $1,082") and tab.is_visible("18 garments, worth $238")
  expect tab.has_text(css(".reckoning"), "left $238 of clothes around the world. She's $62 ahead.")
  expect column(tab, 1) == labels_of(thrifty_drops.flat_map(dropped => dropped))
  expect Set.of(column(tab, 1) + tab.texts(css(".kept li"))).size == 30
  expect tab.texts(css(".maps h3"))
    == ["Dublin: $47", "Cairo: $52", "Mumbai: $51", "Tokyo: $40", "Lima: $48"]
  expect tab.texts(css(".stars")) == ["★★★"] and tab.is_visible("Your best yet")

  expect tab.texts(css("header button")) == ["Back to the flights"]
  tab.click("Back to the flights")
  tab.reload()
  expect tab.texts(css(".flight .stars")) == ["☆☆☆", "☆☆☆", "☆☆☆", "★★★"]
    and tab.count(css(".photo")) == 5
  best =
    tab.texts(css(".best"))[0].strip_prefix("Your best: $238 dropped, in ")?.strip_suffix(" s.")
  expect (best?.to_float() else 0.0).is_near(seconds, 0.7)
}

test "the headline at home goes by the stars" {
  set_time_limit(480s)
  tour = tour_after(thrifty_drops[..4], number: number)
  (dropped, lost, headline) = each(
    (thrifty_drops[4], "$238", "She beat the airline! ★★★"),
    (thrifty_drops[4] + [:pajamas], "$308", "She made it home! ★★☆"),
    (tour.packing.layers, "$1,320", "Home, at a price ★☆☆"),
  )
  tab = open_tour(saved: tour)
  set_off_without(tab, dropped)
  play(tab, :without_peeling)
  expect tab.texts(css("h1")) == [headline] and tab.has_text(css(".reckoning"), "left {lost} of")
}

test "the stamp of a best is off her in all five photos" {
  set_time_limit(480s)
  tab = open_tour(saved: tour_after(thrifty_drops[..4], number: number))
  set_off_without(tab, thrifty_drops[4])
  play(tab, :without_peeling)
  expect tab.count(css(".seated")) == 5
  expect_stamp_to_be_off_her(tab)
}

test "from the hoodie alone, she gets home in her leotard with one star, and a better best stands" {
  set_time_limit(480s)
  tab = open_tour(saved: Tour(1))
  tab.store(:local, "records", `{"best":{"tour 1":{"lost_value":599,"seconds":399.0}}}`)
  drops: List<List<Garment>> = [all_but_the_hoodie, [:hoodie], [], [], []]
  for i, dropped in drops {
    if i > 0 { tab.click(css("header button")) }
    set_off_without(tab, dropped)
    play(tab, :without_peeling)
  }

  expect tab.is_visible("30 garments, worth $1,320") and Set.of(column(tab, 1)).size == 30
  expect tab.texts(css(".stars")) == ["★☆☆"] and not tab.is_visible("Your best yet")
  tab.click("Back to the flights")
  expect tab.texts(css(".flight .stars"))[3] == "★★☆"
  expect tab.texts(css(".best")) == ["Your best: $599 dropped, in 399.0 s."]
}

test "lost property is listed and sorted by airport and spot" {
  set_time_limit(480s)
  tab = open_tour(saved: tour_after(thrifty_drops))
  spots = column(tab, 2)
  expect spots[..6] == [
    "Dublin: Check-in, 7 m", "Dublin: Rainy corridor, 17 m", "Dublin: Rainy corridor, 27 m",
    "Cairo: Check-in, 7 m", "Cairo: Alabaster hall, 17 m", "Mumbai: Check-in, 7 m",
  ]
  expect spots[17] == "Lima: Hikers' packs, 57 m" and tab.count(css(".pin")) == 18
  for _ in 0..2 { tab.click("Dropped at") }
  expect column(tab, 2) == spots.reversed()
}
