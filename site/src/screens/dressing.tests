import random
import test_tabs { BrowserTab, css, open_tab, wait }

import ../garments { Fabric, Garment }
import ./playing { colors_of, fills, listed, marks }

with test_tabs

fn outer_three(tab: BrowserTab) -> List<Text> { listed(tab)[..3] }

test "the list has thirty layers, each with its figures" {
  tab = open_tab("/")
  expect Set.of(tab.texts(css(".layer .about b"))).size == 30
  expect outer_three(tab) == ["Yellow raincoat", "Wool sweater", "Padded jacket"]
  expect tab.texts(css(".layer .about small"))[2] == "grip 46 · bounce 78"
  expect tab.texts(css(".layer .figures > *"))[4..6] == ["$26", "12 cm"]
}

test "each doorway's forecast follows the order" {
  set_time_limit(120s)
  tab = open_tab("/")

  // She's 260 cm wide, and the doorways are 250 and 225.
  expect tab.texts(css(".forecast"))
    == ["To fit, her first 2 layers must go: $40.", "To fit, her first 6 layers must go: $90."]
  tab.click("Wear outermost: Down parka")
  expect tab.texts(css(".forecast"))
    == ["To fit, her first layer must go: $140.", "To fit, her first 4 layers must go: $206."]

  // Here they're 235, 205 and 175, and the first is an exact fit.
  tab.click(css(".flight b", text: "Singapore"))
  expect tab.texts(css(".forecast")) == [
    "To fit, her first 3 layers must go: $51.",
    "To fit, her first 8 layers must go: $111.",
    "To fit, her first 11 layers must go: $184.",
  ]
}

test "the list marks the last layer that each doorway takes, with her width once it's off" {
  set_time_limit(120s)
  tab = open_tab("/")
  expect marks(tab)
    == ["Wool sweater", "Off for Security: 248 cm", "Tutu", "Off for Gate 7: 217 cm"]
  tab.click("Wear outermost: Down parka")
  expect marks(tab)
    == ["Down parka", "Off for Security: 245 cm", "Padded jacket", "Off for Gate 7: 221 cm"]

  // The first is an exact fit.
  tab.click(css(".flight b", text: "Singapore"))
  expect marks(tab) == [
    "Her ex's hoodie", "Off for Security: 235 cm", "Tutu", "Off for Passport booth: 202 cm",
    "Duvet with sleeves", "Off for Gate 99: 168 cm",
  ]
}

test "resting on a fabric's tag says what it does" {
  tab = open_tab("/")
  tab.hover(css(".route .fabric-floaty"))
  wait(1s)
  expect tab.is_visible("Catches the air over stairs.")
}

// All that shows as someone tabs through the page, and opens whatever is folded away.
fn seen_by_keyboard(tab: BrowserTab) -> Text {
  var seen = tab.screen()
  for _ in 0..80 {
    tab.press("tab")
    if tab.count(css("summary:focus")) == 1 { tab.press("enter") }
    wait(500ms)
    seen.add(tab.texts(css("[role=tooltip], details[open]")).join(" "))
  }

  seen
}

test "someone with only a keyboard can find out whatever a tooltip says" {
  set_time_limit(120s)
  tab = open_tab("/")
  seen = seen_by_keyboard(tab)
  expect Fabric.all.filter(fabric => not seen.contains(fabric.effect)) == []
  expect seen.contains("Running heats her half as fast.")

  // Any other tooltip has to be on a button, which shows it when it has the focus.
  fabric_tips = Fabric.all.sum(fabric => tab.count(css("[data-tip=\"{fabric.effect}\"]")))
  expect tab.count(css("[data-tip]:not(button)")) == fabric_tips and fabric_tips >= 30
}

test "the keys move a layer" {
  set_time_limit(120s)
  tab = open_tab("/")
  tab.press_in(css("li:first-child .sortable-handle"), "space")
  tab.press("down")
  tab.press("down")
  tab.press("space")
  expect outer_three(tab) == ["Wool sweater", "Padded jacket", "Yellow raincoat"]
}

test "each flight keeps its own order, even after a reload" {
  set_time_limit(120s)
  tab = open_tab("/")
  tab.click("Wear outermost: Tutu")
  tab.click(css(".flight b", text: "Singapore"))
  tab.reload()
  expect tab.is_visible("The way to Singapore") and outer_three(tab)[0] == "Padded jacket"
  tab.click(css(".flight b", text: "Lisbon"))
  expect outer_three(tab) == ["Tutu", "Yellow raincoat", "Wool sweater"]
}

test "a shuffle can be undone, even after a look at another flight" {
  set_time_limit(120s)
  tab = open_tab("/")
  tab.click("Wear outermost: Tutu")
  tab.click("Shuffle")
  expect outer_three(tab) != ["Tutu", "Yellow raincoat", "Wool sweater"]
  tab.click(css(".flight b", text: "Singapore"))
  expect tab.is_disabled("Undo")
  tab.click(css(".flight b", text: "Lisbon"))
  tab.click("Undo")
  expect outer_three(tab) == ["Tutu", "Yellow raincoat", "Wool sweater"]
  tab.click("Suggest")
  expect outer_three(tab)[0] == "Yellow raincoat" and tab.is_disabled("Suggest")
}

test "an order that was made by hand survives a second shuffle" {
  set_time_limit(120s)
  tab = open_tab("/")
  tab.click("Wear outermost: Tutu")
  tab.click("Shuffle")
  tab.click("Shuffle")
  tab.click("Undo")
  tab.click("Undo")
  expect outer_three(tab) == ["Tutu", "Yellow raincoat", "Wool sweater"]
}

test "Undo doesn't erase what was done in another tab" {
  set_time_limit(120s)
  tab = open_tab("/")
  tab.click("Shuffle")
  other = open_tab("/")
  other.click("Wear outermost: Tutu")
  expect tab.is_disabled("Undo") and outer_three(tab)[0] == "Tutu"
}

test "whatever is done to the orders, Undo goes back through every one that a flight has had" {
  set_time_limit(120s)
  var rng = random.new(each(1, 2, 3)), orders = Map<Text, List<List<Text>>>(), city = "Lisbon"
  tab = open_tab("/")
  orders[city] = [listed(tab)]
  for _ in 0..16 {
    match rng.below(6) {
      0 | 1 => tab.click("Shuffle")
      2 => if not tab.is_disabled("Suggest") { tab.click("Suggest") }
      3 => tab.click("Wear outermost: {listed(tab)[1 + rng.below(5)]}")
      4 => {
        city = if city == "Lisbon" { "Singapore" } else { "Lisbon" }
        tab.click(css(".flight b", text: city))
      }
      else => {
        tab.click("Run for the gate")
        wait(1m)
        tab.press("escape")
        tab.click("Change the order")
      }
    }

    edit had = orders.get_or_insert(city, [])
    if had.last() != listed(tab) { had.push(listed(tab)) }
  }

  for flown, had in orders {
    tab.click(css(".flight b", text: flown))
    for order in reverse had[..had.size - 1] {
      tab.click("Undo")
      expect listed(tab) == order
    }

    expect tab.is_disabled("Undo")
  }
}

test "a saved order with repeats and strangers still has everything once" {
  tab = open_tab("/")
  tab.store(:local, "choices", `{"flight":"mars","orders":{"lisbon":["gown","hat","gown"]}}`)
  tab.reload()
  expect outer_three(tab) == ["Ball gown", "Yellow raincoat", "Theme park poncho"]
  expect tab.count(css(".layer")) == 30
}

test "the cutaway shows the layers in order and to scale" {
  set_time_limit(120s)
  tab = open_tab("/")
  tab.click("Wear outermost: Duvet with sleeves")
  expect tab.count(css(".ring")) == 30 and tab.is_visible("260 cm")
  expect tab.attribute(css(".bundle > circle:first-child"), "fill") == "#9cc3f0"

  // The raincoat is next, under 16 cm of duvet.
  expect tab.attribute(css(".ring:nth-of-type(2)"), "fill") == "#ffc92e"
  expect tab.attribute(css(".ring:nth-of-type(2)"), "d") == "M0 0H122A122 122 0 0 1 0 122Z"
}

test "she sets off in the order that's listed, all thirty layers deep" {
  set_time_limit(120s)
  tab = open_tab("/")
  tab.click(css(".flight b", text: "Singapore"))
  tab.click("Shuffle")
  tab.click("Wear outermost: Ball gown")
  order =
    listed(tab).filter_map(label => Garment.all.first_where(garment => garment.label == label))
  expect order.size == 30 and order[0] == :gown

  tab.click("Run for the gate")
  expect fills(tab, ".her .collar") == colors_of(order)
  expect tab.texts(css(".lost dd")) == ["$0 vs $135 fee"]
}

test "with nothing saved, Lisbon's stars are hollow, whether or not it's chosen" {
  tab = open_tab("/")
  expect tab.texts(css(".stars"))[0] == "☆☆☆"
  tab.click(css(".flight b", text: "Singapore"))
  expect tab.texts(css(".stars"))[0] == "☆☆☆"
}

test "on any tile, just the stars that were earned are solid" {
  (lost, stars) = each((100, "★☆☆"), (90, "★★☆"), (49, "★★★"))
  tab = open_tab("/")
  tab.store(:local, "records", `{"best":{"lisbon":{"lost_value":` + "{lost}" + `,"seconds":40.0}}}`)
  for city in ["Lisbon", "Reykjavík", "Singapore"] {
    tab.click(css(".flight b", text: city))
    expect tab.texts(css(".stars")) == [stars, "☆☆☆", "☆☆☆", "☆☆☆"]
  }
}
