import test_tabs { BrowserTab, css, open_tab, wait }

with test_tabs

const unsaved = "Your changes couldn't be saved on this device."

// The page's toasts, and Stet's own notices.
const any_message = ".toast, [role=status]:not(.tip), [role=alert]"

// Each message is whole in the window, and off the others and off `controls`.
fn expect_messages_off(tab: BrowserTab, controls: Str, size: (Int, Int)) {
  messages = tab.bounding_boxes(css(any_message))
  buttons = tab.bounding_boxes(css(controls))
  for i, box in messages {
    is_whole = 0.0 <= box.x <= F64(size.0) - box.width and 0.0 <= box.y <= F64(size.1) - box.height
    covered = (buttons + messages[..i]).filter(other => other.overlaps(box))
    expect (size, is_whole, covered) == (size, true, [])
  }
}

test "on a phone, she can set off straight after Shuffle and Suggest, even with storage full" {
  set_time_limit(120s)
  size = each((320, 568), (360, 740), (390, 844), (430, 932))
  is_full = each(false, true)
  tab = open_tab("/")
  tab.resize(size.0, size.1)
  tab.set_storage_full(is_full)
  tab.tap("Shuffle")
  tab.tap("Suggest")
  wait(400ms)
  expect tab.is_visible("Back to the suggested order.")
  expect tab.has_text(css("body"), unsaved) == is_full
  expect_messages_off(tab, ".go", size)

  tab.tap("Run for the gate")
  expect tab.is_visible("Peel") and tab.has_text(css("body"), unsaved) == is_full
  if is_full { expect_messages_off(tab, ".key", size) }
}
