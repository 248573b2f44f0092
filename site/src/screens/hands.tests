// The ways in which the page tests press a button.
import test_tabs { BrowserTab }

// Enter presses the target, and any other key does what it always does.
pub type Hand = finger(Int) | mouse | key(Text)

// A finger or the mouse lands 15 px from the target's top and left.
pub fn put_down(tab: BrowserTab, hand: Hand, target: Str) {
  match hand {
    :finger(number) => tab.finger_down(target, 15.0, 15.0, finger: number)
    :mouse => {
      tab.point_at(target, 15.0, 15.0)
      tab.pointer_down()
    }
    :key(name) => {
      if name == "enter" { tab.focus(target) }
      tab.key_down(name)
    }
  }
}

pub fn lift(tab: BrowserTab, hand: Hand) {
  match hand {
    :finger(number) => tab.finger_up(finger: number)
    :mouse => tab.pointer_up()
    :key(name) => tab.key_up(name)
  }
}

// Stet's own tap and click also scroll to the target, so they're used wherever they fit.
pub fn press_with(tab: BrowserTab, hand: Hand, target: Str) {
  match hand {
    :finger(1) => tab.tap(target)
    :mouse => tab.click(target)
    else => {
      put_down(tab, hand, target)
      lift(tab, hand)
    }
  }
}
