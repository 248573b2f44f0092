// Steps and readings that the page tests share.
import json
import test_tabs { BrowserTab, becomes_true, css, open_tab, wait }

import ../flights { Flight }
import ../garments { Garment }
import ../saved_tour { SavedTour, restore, saved_form }
import ../tour { Tour }
import ./hands { Hand, press_with }

// Saves the choice of a flight, with `outer` on the outside, as the page would.
pub fn save_order(tab: BrowserTab, flight: Flight, outer: [Garment]) {
  (name, names) = (json.encode(flight.name), json.encode(outer.map(garment => "{garment.name}")))
  tab.store(:local, "choices", `{"flight":` + name + `,"orders":{` + name + ":" + names + "}}")
}

// Starts a flight, with `outer` on the outside if it's given. `hand` presses "Run for the gate".
pub fn start_run(
  flight: Flight = :lisbon,
  outer: List<Garment> = [],
  has_sound: Bool = false,
  window: (Int, Int)? = none,
  hand: Hand = :mouse,
) -> BrowserTab {
  tab = open_tab("/")
  tab.set_frame_rate(20)
  if window is some((width, height)) { tab.resize(width, height) }

  // Sound needs a real browser, which is slower.
  if not has_sound { tab.store(:local, "muted", "true") }
  if not outer.is_empty() { save_order(tab, flight, outer) }
  if flight != :lisbon { tab.click(css(".flight b", text: flight.city)) }
  press_with(tab, hand, "Run for the gate")
  tab
}

// Opens the World tour's tile, with `saved` in the browser if it's given.
pub fn open_tour(saved: Tour? = none) -> BrowserTab {
  tab = open_tab("/")
  tab.set_frame_rate(10)
  tab.store(:local, "muted", "true")
  if saved is some(tour) { tab.store(:local, "tour", json.encode(saved_form(tour))) }
  tab.click(css(".flight b", text: "World tour"))
  tab
}

pub fn listed(tab: BrowserTab) -> List<Text> { tab.texts(css(".layer .about b")) }

pub fn labels_of(garments: [Garment]) -> List<Text> { garments.map(garment => "{garment.label}") }

// Where an element is drawn. Its transform begins "translate(X Y)".
pub fn drawn_at(tab: BrowserTab, selector: Str) -> (F64, F64) {
  transform = tab.attribute(css(selector), "transform") else panic("it has no transform")
  (inside, _) = (transform.strip_prefix("translate(") else "").cut(')')
  [x, y] =
    inside.split(' ').list().filter_map(part => part.to_float()) else panic("it has another form")
  (x, y)
}

pub fn her_x(tab: BrowserTab) -> F64 { drawn_at(tab, ".her").0 }

pub fn gauges(tab: BrowserTab) -> List<Text> { tab.texts(css(".gauges dt + dd")) }

// How many layers she's drawn in.
pub fn layers(tab: BrowserTab) -> Int { tab.count(css(".her .collar")) }

// This is empty once the run has left the screen.
pub fn tip(tab: BrowserTab) -> Text { tab.texts(css(".tip")).join("") }

pub fn wait_for_tip(tab: BrowserTab, words: Str) {
  expect becomes_true(20s, () => tip(tab).contains(words))
}

pub fn is_clock_waiting(tab: BrowserTab) -> Bool {
  tip(tab).contains("The clock starts when she does.")
}

// The color of each of a row of `siblings`, or of the `part` inside each.
pub fn fills(tab: BrowserTab, siblings: Str, part: Str = "") -> List<Text> {
  List.filled_by(
    tab.count(css(siblings)),
    i => tab.attribute(css("{siblings}:nth-of-type({i + 1}) {part}"), "fill") else "",
  )
}

pub fn colors_of(garments: [Garment]) -> List<Text> { garments.map(garment => "{garment.color}") }

// Each mark in the list of layers, after the name of the layer that it's on.
pub fn marks(tab: BrowserTab) -> List<Text> { tab.texts(css(".about:has(.mark) > b, .mark")) }

pub fn column(tab: BrowserTab, number: Int) -> List<Text> {
  tab.texts(css(".lost-property tbody td:nth-child({number})"))
}

pub fn hold(tab: BrowserTab, key: Str, time: Duration) {
  tab.key_down(key)
  wait(time)
  tab.key_up(key)
}

// Starts the tour's next flight and peels `dropped` at check-in, which leaves `then` outermost. It
// reorders them by way of storage, since moving a row needs a real browser, which is slower.
pub fn set_off_without(tab: BrowserTab, dropped: [Garment], then: List<Garment> = []) {
  var tour = restore(json.decode<SavedTour>(tab.stored(:local, "tour") else panic("none is saved")))
  tour.reorder(dropped + then)
  tab.store(:local, "tour", json.encode(saved_form(tour)))
  tab.click("Run for the gate")
  for _ in dropped { tab.press("down") }
}

pub fn expect_stamp_to_be_off_her(tab: BrowserTab) {
  for width in [320, 360, 390, 430, 560, 768, 900, 1000, 1280, 1920] {
    tab.resize(width, 844)
    stamp = tab.bounding_box(css(".stamp"))
    expect 0.0 <= stamp.x and stamp.x + stamp.width <= F64(width) and 0.0 <= stamp.y
    expect (width, tab.bounding_boxes(css(".seated")).count(her => her.overlaps(stamp)))
      == (width, 0)
  }
}
