// Fingers that scroll or pinch, and so shouldn't edit.
import random
import test_tabs { BrowserTab, css }
import ./hands { contents, drag_finger, open_touch_screen, pixel_of, put_down, slide, text_of }

with test_tabs

// The first finger is down already.
fn pinch(tab: BrowserTab, lifted_first: Int) {
  put_down(tab, 2, 6000, 6500)
  slide(tab, 1, 1000, 6500)
  slide(tab, 2, 9000, 6500)
  for finger in [lifted_first, 3 - lifted_first] { tab.finger_up(finger: finger) }
}

test "a pinch changes nothing, even after a drag of the stake, and then one finger draws a fence" {
  set_time_limit(120s)
  tab = open_touch_screen(390, 800)
  before = contents(tab)
  for lifted_first in [1, 2] {
    put_down(tab, 1, 3000, 6500)
    pinch(tab, lifted_first)
    expect contents(tab) == before and tab.is_disabled("Undo")

    put_down(tab, 1, 2750, 4000)
    slide(tab, 1, 1750, 4000)
    expect contents(tab).starts_with("The stake is at (1.75, 4.00).")
    pinch(tab, lifted_first)
    expect contents(tab) == before and tab.is_disabled("Undo")
  }

  drag_finger(tab, (1000, 7000), (3000, 7000))
  expect contents(tab) == before + " A fence runs from (1.00, 7.00) to (3.00, 7.00)."
}

test "a pinch puts back a bed that the first finger had dragged" {
  set_time_limit(120s)
  tab = open_touch_screen(390, 800)
  for button in ["My Garden", "Lay out"] { tab.tap(button) }
  before = contents(tab)
  put_down(tab, 1, 5000, 4000)
  slide(tab, 1, 6000, 4000)
  pinch(tab, each(1, 2))
  expect contents(tab) == before and tab.is_disabled("Undo")
}

test "a swipe that starts on the rope's slider scrolls, and leaves the rope alone" {
  set_time_limit(120s)
  tab = open_touch_screen(390, 800)
  tab.finger_down("Rope", 190.0, 12.0)
  tab.finger_move("Rope", 190.0, -90.0)
  tab.finger_up()
  expect tab.bounding_box(css("html")).y < 0.0
  expect text_of(tab, "#rope-length") == "4.0 m" and tab.value("Rope") == "4000"
  expect tab.is_disabled("Undo")
}

test "so does a finger that lands on the slider while another is scrolling" {
  set_time_limit(120s)
  tab = open_touch_screen(390, 800)
  tab.finger_down(css("#score"), 20.0, 12.0)
  tab.finger_move(css("#score"), 20.0, -30.0)
  tab.finger_down("Rope", 190.0, 12.0, finger: 2)
  for finger in [2, 1] { tab.finger_up(finger: finger) }
  expect tab.value("Rope") == "4000" and tab.is_disabled("Undo")
}

// A place for a finger, in pixels from its target's top left.
type Spot { target: Text, x: F64 = 20.0, y: F64 = 12.0 }

fn Spot.press(self, tab: BrowserTab, finger: Int) {
  tab.finger_down(@target, @x, @y, finger: finger)
}

fn Spot.leave(self, tab: BrowserTab, finger: Int, across: F64, down: F64) {
  tab.finger_move(@target, @x + across, @y + down, finger: finger)
}

// These are on the stake, a post, the bed and the grass.
fn spots_on_picture(tab: BrowserTab) -> List<Spot> {
  [(2000, 4000), (3000, 6000), (5000, 4000), (8000, 7000)].map(((x, y)) => {
    (left, top) = pixel_of(tab, x, y)
    Spot { target: css(".board"), x: left, y: top }
  })
}

// The first only just misses the picture.
fn spots_off_picture(is_laying_out: Bool) -> List<Spot> {
  controls: List<Text> = if is_laying_out { ["More fences"] } else { ["Rope", "Longer rope"] }
  [Spot { target: css(".lines"), x: 150.0, y: 1.0 }, Spot { target: css("#score") }]
    + controls.map(target => Spot { target })
}

// It has a borrowed plan and a step to redo, which even an edit that's put back would lose.
fn open_fragile_garden(is_laying_out: Bool) -> BrowserTab {
  link = "/#friend:2,red_emperor-5000-4000-800:2000-2000-4000:6000-2000-4000-3000-6000-4000-7000"
  tab = open_touch_screen(390, 800, address: link)
  for button in ["Copy to My Garden", "Longer rope", "Undo"] { tab.tap(button) }
  if is_laying_out { tab.click("Lay out") }
  tab
}

fn all_about(tab: BrowserTab) -> (Text?, Text, Text) {
  (tab.stored(:local, "drafts"), contents(tab), text_of(tab, "#score, #rope-length, #allowance"))
}

test "no swipe from outside the picture changes a plan or a layout" {
  set_time_limit(120s)
  is_laying_out = each(false, true)
  tab = open_fragile_garden(is_laying_out)
  before = all_about(tab)
  for spot in spots_off_picture(is_laying_out) {
    for (across, down) in [(0.0, -90.0), (30.0, 70.0)] {
      spot.press(tab, 1)
      spot.leave(tab, 1, across, down)
      tab.finger_up()
      expect all_about(tab) == before
    }
  }
}

test "nor does any pinch, wherever its fingers land and whichever lifts first" {
  set_time_limit(240s)
  is_laying_out = each(false, true)
  tab = open_fragile_garden(is_laying_out)
  (before, spots) = (all_about(tab), spots_on_picture(tab) + spots_off_picture(is_laying_out))
  var rng = random.new(1)
  for i, first in spots {
    for second in spots[..i] + spots[i + 1..] {
      (lifted, left) = if rng.below(2) == 0 { (1, 2) } else { (2, 1) }
      first.press(tab, 1)
      if rng.below(2) == 0 { first.leave(tab, 1, 0.0, -25.0) }
      second.press(tab, 2)
      second.leave(tab, 2, 30.0, 0.0)
      tab.finger_up(finger: lifted)

      // The finger that's left is still part of the pinch.
      (if left == 1 { first } else { second }).leave(tab, left, 45.0, 0.0)
      tab.finger_up(finger: left)
      expect all_about(tab) == before
    }
  }
}

test "a finger still slides or taps the rope to a length, as one step, and keys work afterward" {
  set_time_limit(120s)
  tab = open_touch_screen(390, 800)
  tab.finger_down("Rope", 75.0, 12.0)
  tab.finger_move("Rope", 300.0, 12.0)
  expect text_of(tab, "#rope-length, #score b") == "100% | 12.0 m"
  tab.finger_up()
  tab.finger_down("Rope", 2.0, 12.0)
  tab.finger_up()
  expect text_of(tab, "#rope-length") == "0.5 m"

  tab.finger_down("Rope", 190.0, 12.0)
  tab.cancel_touch()
  tab.press_in("Rope", "right")
  tab.reload()
  expect text_of(tab, "#rope-length") == "0.6 m"
  tab.click("Undo")
  expect text_of(tab, "#rope-length") == "4.0 m" and tab.is_disabled("Undo")
}
