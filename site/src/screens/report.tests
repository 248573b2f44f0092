import test_tabs { BrowserTab, becomes_true, css, open_tab, wait }

import ../flights { Flight }
import ./player { play, play_until }
import ./playing {
  colors_of, column, drawn_at, expect_stamp_to_be_off_her, fills, her_x, hold, start_run, tip,
}

with test_tabs

// How many degrees each of her neighbors in the photo leans away from her.
fn leans(tab: BrowserTab) -> List<F64> {
  ["-1", "1"].map(side => {
    transform = tab.attribute(css(".neighbor[transform^='scale({side} ']"), "transform") else ""
    angle = (transform.cut_text("rotate(").1 else "").cut(')').0
    -(angle.to_float() else panic("it has another form")).round_to(2)
  })
}

test "the report accounts for every garment, and the photo shows those that boarded" {
  set_time_limit(120s)
  tab = start_run()
  play(tab, :by_the_tips)
  expect tab.texts(css(".reckoning")) == [
    "She dodged a $50 fee, and left $90 of clothes in the terminal. The fee would have been $40 cheaper.",
  ]
  expect tab.attribute(css(".stars"), "aria-label") == "2 of 3 stars"
  expect tab.texts(css(".stars")) == ["★★☆"]

  dropped: List<Text> = [
    "Yellow raincoat", "Wool sweater", "Padded jacket", "Pleated skirt", "Her ex's hoodie", "Tutu",
  ]
  expect column(tab, 1) == dropped
  expect fills(tab, ".pin", part: "path:nth-child(2)")
    == colors_of(Flight.lisbon.suggested().layers[..6])
  expect column(tab, 2).map(spot => "{spot.cut(',').0}")
    == ["Down escalator", "Security", "Duty-free", "Gate 7", "Gate 7", "Gate 7"]
  expect column(tab, 3) == ["$18", "$22", "$26", "$13", "$3", "$8"]
  expect tab.is_visible("6 garments, worth $90") and tab.is_visible("24 garments, worth $1,230")

  kept = tab.texts(css(".kept li"))
  expect kept.size == 24 and Set.of(kept + dropped).size == 30
  expect tab.count(css(".photo .collar")) == 24 and tab.count(css(".stickers svg")) == 24
  expect tab.attribute(css(".photo .bundle > circle:first-child"), "fill") == "#f4f1e8"
  expect tab.has_text(css("figcaption"), "Off to Lisbon in 24 layers!")
    and tab.has_text(css("figcaption"), "217 cm wide")

  // She's drawn at that width, sitting 10 below the floor's edge, between neighbors who lean away.
  expect tab.attribute(css(".photo .bulk"), "transform") == "scale(1.085)"
  expect drawn_at(tab, ".seated") == (0.0, -98.5) and leans(tab) == [14.55, 14.55]

  aboard = Flight.lisbon.suggested().layers[6..]
  expect fills(tab, ".photo .collar") == colors_of(aboard)
  expect fills(tab, ".stickers svg", part: "path:first-child") == colors_of(aboard)
  expect tab.texts(css(".kept h2")) == ["On the plane"]
  expect kept == aboard.map(garment => "{garment.label}")

  tab.click("Change the order")
  expect tab.texts(css(".stars")) == ["★★☆", "☆☆☆", "☆☆☆", "☆☆☆"]
}

test "boarding in just the leotard earns one star, and leaves her neighbors upright" {
  set_time_limit(120s)
  tab = start_run()
  play_until(tab, :by_the_tips, () => tip(tab).contains("too wide for Gate 7"))
  for _ in 0..30 { tab.press("down") }
  play(tab, :by_the_tips)
  expect tab.has_text(css("h1"), "Aboard, at a price")
  expect tab.attribute(css(".stars"), "aria-label") == "1 of 3 stars"
    and tab.count(css(".earned")) == 1

  expect tab.attribute(css(".photo .bulk"), "transform") == "scale(0.32)"
  expect drawn_at(tab, ".seated") == (0.0, -22.0) and leans(tab) == [0.0, 0.0]
  expect tab.count(css(".photo .collar")) == 0 and tab.count(css(".stickers svg")) == 0
  expect tab.has_text(css("figcaption"), "Off to Lisbon in 0 layers!")
    and tab.has_text(css("figcaption"), "64 cm wide")
  expect column(tab, 1) == Flight.lisbon.suggested().layers.map(garment => "{garment.label}")

  tab.click("Change the order")
  expect tab.has_text(css(".best"), "Your best: $1,320 dropped") and tab.count(css(".earned")) == 1
}

test "a boarding is kept as the best, and a worse one doesn't replace it" {
  set_time_limit(120s)
  tab = start_run(outer: [:poncho, :reindeer, :vest, :bridesmaid, :hoodie, :tutu])
  set_off = Clock.now()
  play(tab, :by_the_tips)
  expect tab.is_visible("Your best yet")

  // The report comes 1.2 s after she boards, and the tips are read about every half second.
  seconds = tab.texts(css("figcaption small"))[0].cut_text("boarded in ").1 else ""
  waited = F64((Clock.now() - set_off).ms()) / 1000.0
  expect (seconds.strip_suffix(" s")?.to_float() else 0.0).is_near(waited - 1.5, 0.5)

  tab.click("Change the order")
  tab.click("Suggest")
  tab.click("Run for the gate")
  play(tab, :by_the_tips)
  expect not tab.is_visible("Your best yet")
  tab.click("On to Reykjavík")
  expect tab.is_visible("The way to Reykjavík") and tab.count(css(".best")) == 0

  tab.reload()
  tab.click(css(".flight b", text: "Lisbon"))
  expect tab.texts(css(".best")) == ["Your best: $35 dropped, in {seconds}."]
    and tab.count(css(".earned")) == 3
}

test "the stamp of a best is off her, even as wide as a single flight can take her" {
  set_time_limit(240s)
  tab = start_run(outer: [:raincoat, :sweater, :puffer, :skirt, :waders])
  play(tab, :by_the_tips)
  wait(2s)
  expect tab.has_text(css("figcaption"), "225 cm wide")
  expect_stamp_to_be_off_her(tab)
}

test "a missed flight has an empty seat, and still lists what she dropped and where" {
  set_time_limit(120s)
  tab = start_run(outer: [:scarf, :sweater])
  hold(tab, "right", 3s)
  wait(1s)
  x = her_x(tab)
  tab.press("down")
  tab.set_frame_rate(10)
  wait(60s)

  expect tab.has_text(css("h1"), "The plane left without her")
    and tab.count(css(".photo .traveler")) == 0
  expect leans(tab) == [0.0, 0.0] and tab.attribute(css(".stars"), "aria-label") == "0 of 3 stars"
  expect tab.texts(css(".stars")) == ["☆☆☆"]
  expect tab.has_text(css(".reckoning"), "when she was {((20050.0 - x) / 100.0).ceil()} m away")
  expect column(tab, 2) == ["Polished corridor, {(x / 100.0).floor()} m"]
  expect (tab.attribute(css(".pin"), "transform") else "").starts_with(
    "translate({(x / 20.05).round()} "
  )
  expect tab.is_visible("Still wearing") and tab.count(css(".kept li")) == 29

  expect not tab.is_visible("Your best yet")
  tab.click("Run it again")
  expect her_x(tab) == 700.0 and tab.count(css(".litter")) == 0

  tab.click("Pause")
  tab.click("Change the order")
  expect tab.count(css(".best")) == 0 and tab.count(css(".earned")) == 0
}

test "a missed flight's report says how to catch it, and offers no next flight" {
  set_time_limit(120s)
  tab = start_run()
  tab.set_frame_rate(10)
  tab.press("up")
  wait(62s)
  expect tab.texts(css(".hint"))
    == ["Put the fabrics in the order that the route needs them, and peel as she gets there."]
  expect tab.is_visible("She didn't drop a thing.") and tab.is_visible("Wish you were here.")
  expect tab.texts(css("header button")) == ["Change the order", "Run it again"]
}

test "a boarding's report says how to get three stars, unless she has them" {
  set_time_limit(120s)
  is_thrifty = each(false, true)
  tab = start_run(
    outer: if is_thrifty { [:poncho, :reindeer, :vest, :bridesmaid, :hoodie, :tutu] } else { [] }
  )
  play(tab, :by_the_tips)
  expect tab.texts(css("header button")) == ["Change the order", "Run it again", "On to Reykjavík"]
  if is_thrifty {
    expect tab.is_visible("6 garments, worth $35") and tab.texts(css(".stars")) == ["★★★"]
    expect tab.count(css(".hint")) == 0
  } else {
    expect tab.texts(css(".hint"))
      == ["For three stars, put cheaper and bulkier things on the outside."]
  }
}

test "a late tap on Peel changes nothing, and sorting the list loses nothing" {
  set_time_limit(480s)
  tab = start_run()
  for _ in 0..3 { tab.press("down") }
  tab.set_frame_rate(10)
  expect becomes_true(61s, () => tab.is_visible("Gate closed"))
  tab.press("down")
  wait(2s)
  expect column(tab, 1) == ["Yellow raincoat", "Wool sweater", "Padded jacket"]

  tab.click("Garment")
  expect column(tab, 1) == ["Padded jacket", "Wool sweater", "Yellow raincoat"]
  expect column(tab, 2).all(spot => spot == "Check-in, 7 m")
    and column(tab, 3) == ["$26", "$22", "$18"]
}

test "another tab can't change a run that's under way, or lose its best" {
  set_time_limit(480s)
  tab = start_run()
  tab.press("down")
  other = open_tab("/")
  other.click("Wear outermost: Ball gown")
  other.click(css(".flight b", text: "Singapore"))
  tab.store(
    :local,
    "records",
    `{"best":{"singapore":{"lost_value":300,"seconds":80.0}}}`,
    is_heard: false,
  )

  play(tab, :by_the_tips)
  expect tab.has_text(css("figcaption"), "Off to Lisbon")
    and column(tab, 1)[..2] == ["Yellow raincoat", "Wool sweater"]
  other.reload()
  expect other.has_text(css(".best"), "Your best: $300 dropped")
  other.click(css(".flight b", text: "Lisbon"))
  expect other.has_text(css(".best"), "Your best: $90 dropped")
}

test "all thirty are listed if she drops them all" {
  set_time_limit(120s)
  tab = start_run()
  for _ in 0..30 { tab.press("down") }
  tab.set_frame_rate(10)
  wait(62s)
  expect Set.of(column(tab, 1)).size == 30 and tab.count(css(".pin")) == 30
  expect tab.is_visible("30 garments, worth $1,320") and tab.is_visible("Just the leotard.")
}

test "Run it again repeats this run, after another tab has chosen a different flight" {
  set_time_limit(120s)
  tab = start_run()
  tab.press("down")
  open_tab("/").click(css(".flight b", text: "Singapore"))
  tab.set_frame_rate(10)
  wait(62s)
  tab.click("Run it again")
  expect tab.texts(css(".lost dd")) == ["$0 vs $50 fee"]
}

test "every way back from a run keeps to its flight and its order, whatever another tab chose" {
  set_time_limit(120s)
  (is_over, elsewhere) =
    (each(false, true), each("Wear outermost: Ball gown", css(".flight b", text: "Singapore")))
  tab = start_run(outer: [:scarf, :tutu])
  order = fills(tab, ".her .collar")
  other = open_tab("/")
  other.click(elsewhere)

  stop_after_a_peel(tab, is_over)
  tab.click(if is_over { "Run it again" } else { "Start over" })
  expect tab.texts(css(".lost dd")) == ["$0 vs $50 fee"] and fills(tab, ".her .collar") == order

  stop_after_a_peel(tab, is_over)
  tab.click("Change the order")
  expect tab.is_visible("The way to Lisbon")
}

fn stop_after_a_peel(tab: BrowserTab, waits_for_the_end: Bool) {
  tab.set_frame_rate(10)
  tab.press("down")
  if waits_for_the_end { wait(62s) } else { tab.press("escape") }
}
