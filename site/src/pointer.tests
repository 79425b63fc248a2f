// Fingers that scroll or pinch, and so shouldn't edit.
import test_tabs { BrowserTab, css }
import ./hands { contents, open_touch_screen, pixel_of, text_of }

with test_tabs

fn put_down(tab: BrowserTab, finger: Int, x: Int, y: Int) {
  (left, top) = pixel_of(tab, x, y)
  tab.finger_down(css(".board"), left, top, finger: finger)
}

fn slide(tab: BrowserTab, finger: Int, x: Int, y: Int) {
  (left, top) = pixel_of(tab, x, y)
  tab.finger_move(css(".board"), left, top, finger: finger)
}

// The first finger is down already.
fn pinch(tab: BrowserTab, lifted_first: Int) {
  put_down(tab, 2, 6000, 6500)
  slide(tab, 1, 1000, 6500)
  slide(tab, 2, 9000, 6500)
  for finger in [lifted_first, 3 - lifted_first] { tab.finger_up(finger: finger) }
}

test "a pinch changes nothing, even after a drag of the stake, and then one finger draws a fence" {
  set_time_limit(120s)
  tab = open_touch_screen(390, 800)
  before = contents(tab)
  for lifted_first in [1, 2] {
    put_down(tab, 1, 3000, 6500)
    pinch(tab, lifted_first)
    expect contents(tab) == before and tab.is_disabled("Undo")

    put_down(tab, 1, 2750, 4000)
    slide(tab, 1, 1750, 4000)
    expect contents(tab).starts_with("The stake is at (1.75, 4.00).")
    pinch(tab, lifted_first)
    expect contents(tab) == before and tab.is_disabled("Undo")
  }

  put_down(tab, 1, 1000, 7000)
  slide(tab, 1, 3000, 7000)
  tab.finger_up()
  expect contents(tab) == before + " A fence runs from (1.00, 7.00) to (3.00, 7.00)."
}

test "a pinch puts back a bed that the first finger had dragged" {
  set_time_limit(120s)
  tab = open_touch_screen(390, 800)
  for button in ["My Garden", "Lay out"] { tab.tap(button) }
  before = contents(tab)
  put_down(tab, 1, 5000, 4000)
  slide(tab, 1, 6000, 4000)
  pinch(tab, each(1, 2))
  expect contents(tab) == before and tab.is_disabled("Undo")
}

test "a swipe that starts on the rope's slider scrolls, and leaves the rope alone" {
  set_time_limit(120s)
  tab = open_touch_screen(390, 800)
  tab.finger_down("Rope", 190.0, 12.0)
  tab.finger_move("Rope", 190.0, -90.0)
  tab.finger_up()
  expect tab.bounding_box(css("html")).y < 0.0
  expect text_of(tab, "#rope-length") == "4.0 m" and tab.value("Rope") == "4000"
  expect tab.is_disabled("Undo")
}
