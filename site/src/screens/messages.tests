import test_tabs { BrowserTab, css, open_tab, wait }

import ../touring { thrifty_drops, tour_after }
import ./playing { open_tour }

with test_tabs

const unsaved = "Your changes couldn't be saved on this device."

// The page's toasts, and Stet's own notices.
const any_message = ".toast, [role=status]:not(.tip), [role=alert]"

// Each message is whole in the window, and off the others and off `controls`.
fn expect_messages_off(tab: BrowserTab, controls: Str, size: (Int, Int)) {
  messages = tab.bounding_boxes(css(any_message))
  buttons = tab.bounding_boxes(css(controls))
  for i, box in messages {
    // A page scrolls by whole pixels.
    (top, bottom) = (box.y.round(), (box.y + box.height).round())
    is_whole = 0.0 <= box.x <= F64(size.0) - box.width and 0.0 <= top and bottom <= F64(size.1)
    covered = (buttons + messages[..i]).filter(other => other.overlaps(box))
    expect (size, is_whole, covered) == (size, true, [])
  }
}

test "on a phone, she can set off straight after Shuffle and Suggest, even with storage full" {
  set_time_limit(120s)
  size = each((320, 568), (360, 740), (390, 844), (430, 932))
  is_full = each(false, true)
  tab = open_tab("/")
  tab.resize(size.0, size.1)
  tab.set_storage_full(is_full)
  tab.tap("Shuffle")
  tab.tap("Suggest")
  wait(400ms)
  expect tab.is_visible("Back to the suggested order.")
  expect tab.has_text(css("body"), unsaved) == is_full
  expect_messages_off(tab, ".go", size)

  tab.tap("Run for the gate")
  expect tab.is_visible("Peel") and tab.has_text(css("body"), unsaved) == is_full
  if is_full { expect_messages_off(tab, ".key", size) }
}

// Both sides of each change of layout, upright and on its side.
const sizes: List<(Int, Int)> = [320, 390, 480, 568, 740, 992, 1000, 1280, 1920].flat_map(
  width => [320, 480, 568, 844, 1080].map(height => (width, height))
)

fn expect_messages_off_at_any_size(tab: BrowserTab, controls: Str) {
  expect tab.has_text(css("body"), unsaved)
  for size in sizes {
    tab.resize(size.0, size.1)

    // These scroll the page as far as they need to, and fail if something is in the way.
    if tab.count(css(".go")) == 1 { tab.hover(css(".go")) }
    tab.hover(css("[role=alert]"))
    expect_messages_off(tab, controls, size)
  }
}

test "at any size, all the messages at once can be read, and none is over the way to set off" {
  set_time_limit(240s)
  tab = if each(false, true) {
    open_tour(saved: tour_after(thrifty_drops[..1]))
  } else {
    open_tab("/")
  }

  tab.set_storage_full(true)
  for button in ["Shuffle", "Suggest", "Shuffle", "Suggest"] { tab.click(button) }
  wait(400ms)
  expect_messages_off_at_any_size(tab, ".go")
  expect tab.count(css(".toast")) == 3
}

test "at any size, a warning covers nothing in a run, nor the ways to start another" {
  set_time_limit(240s)
  tab = open_tab("/")
  tab.set_frame_rate(10)
  tab.set_storage_full(true)
  tab.click("Run for the gate")
  tab.click("Turn sound off")
  expect_messages_off_at_any_size(tab, ".key, .gauges, .tip, .stack-card, .her")

  tab.press("down")
  wait(62s)
  expect_messages_off_at_any_size(tab, "header button")
}
