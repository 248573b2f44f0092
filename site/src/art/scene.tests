// What can be seen of the terminal, between the tip and the buttons.
import test_tabs { BoundingBox, BrowserTab, css }

import ../flights { Flight }
import ../screens/player { play_until }
import ../screens/playing { drawn_at, her_x, start_run }

with test_tabs

// The part of the window that nothing covers.
fn clearing(tab: BrowserTab) -> BoundingBox {
  [window, tip, pad] = tab.bounding_boxes(css(".running, .tip, .pad")) else panic("one is hidden")
  BoundingBox { ..window, y: tip.y + tip.height, height: pad.y - tip.y - tip.height }
}

fn is_in(inner: BoundingBox, outer: BoundingBox) -> Bool {
  outer.x <= inner.x
    and inner.x + inner.width <= outer.x + outer.width
    and outer.y <= inner.y
    and inner.y + inner.height <= outer.y + outer.height
}

// Where the top 12 cm of Lisbon's floor is drawn, straight below her. The plane's door gives the
// scale, since it's 225 cm high and stands at 210.
fn floor_below(tab: BrowserTab) -> BoundingBox {
  door = tab.bounding_box(css(".arch:last-child > rect:first-child"))
  scale = door.height / 225.0
  floor = Flight.lisbon.terminal().floor_at(her_x(tab), 0.0)
  BoundingBox {
    ..tab.bounding_box(css(".her")),
    y: door.y + (floor + 15.0) * scale,
    height: 12.0 * scale,
  }
}

// Calls `look` at each frame from Lost luggage to the end of Duty-free.
fn cross_lisbon(tab: BrowserTab, look: fn()) {
  play_until(tab, :bouncing, () => {
    x = her_x(tab)
    if x > 10_400.0 { look() }
    x >= 18_900.0
  })

  expect her_x(tab) >= 18_900.0
}

test "she and the floor below her are in view all through Lisbon's bounces and its glide" {
  set_time_limit(480s)
  tab = start_run()
  tab.resize(1280, 800)
  cross_lisbon(tab, () => {
    clear = clearing(tab)
    expect is_in(tab.bounding_box(css(".her")), clear)
    expect is_in(floor_below(tab), clear)
  })
}

const large_windows: List<(Int, Int)> = [
  (1280, 720), (1920, 1080), (2560, 1080), (768, 1024), (390, 844),
]

const small_windows: List<(Int, Int)> = [(320, 568), (375, 553), (568, 320), (844, 390), (700, 260)]

test "in any window she's in view, and so is the floor unless the window is small" {
  set_time_limit(480s)
  tab = start_run()
  sizes = large_windows + small_windows
  var frame = 0
  cross_lisbon(tab, () => {
    size = sizes[frame % sizes.size]
    frame += 1
    tab.resize(size.0, size.1)
    (clear, her) = (clearing(tab), tab.bounding_box(css(".her")))
    expect is_in(her, clear)
    if large_windows.has(size) { expect is_in(floor_below(tab), clear) }

    // She isn't shrunk to a speck for the floor's sake.
    if size.1 >= 320 { expect her.width > 45.0 }
  })
}

test "the picture doesn't move when a tip or a gauge grows or shrinks" {
  set_time_limit(480s)
  tab = start_run(flight: :singapore)
  tab.set_frame_rate(10)
  sizes = large_windows + small_windows + [(360, 640), (430, 900), (520, 900), (750, 900)]
  var at_the_start = List<BoundingBox>()
  for size in sizes {
    tab.resize(size.0, size.1)
    at_the_start.push(tab.bounding_box(css(".scene")))
  }

  for _ in 0..3 {
    for _ in 0..10 { tab.press("down") }
    for i, size in sizes {
      tab.resize(size.0, size.1)
      expect tab.bounding_box(css(".scene")) == at_the_start[i]
    }
  }
}
