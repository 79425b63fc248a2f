// Moving about the page on a touch screen.
import random
import test_tabs { BrowserTab, css }
import ./hands { open_touch_screen, text_of }

with test_tabs

type Phone { tab: BrowserTab, width: F64, height: F64 }

fn Phone.new(width: Int, height: Int) -> Phone {
  Phone { tab: open_touch_screen(width, height), width: F64(width), height: F64(height) }
}

fn Phone.resized(self, width: Int, height: Int) -> Phone {
  @tab.resize(width, height)
  Phone { tab: @tab, width: F64(width), height: F64(height) }
}

fn Phone.scrolled(self) -> F64 { -@tab.bounding_box(css("html")).y }

// This is on the screen's right edge, halfway down.
fn Phone.swipe_up(self, by: F64) {
  (x, y) = (@width - 22.0, @scrolled() + @height / 2.0)
  @tab.finger_down(css("html"), x, y)
  @tab.finger_move(css("html"), x, y - by)
  @tab.finger_up()
}

// A tap would scroll by itself, so this first swipes until its target is in sight.
fn Phone.reach_and_tap(self, target: Str) {
  for _ in 0..20 {
    box = @tab.bounding_box(target)
    if 0.0 <= box.y and box.y + box.height <= @height { return @tab.tap(target) }
    @swipe_up(if box.y < 0.0 { -140.0 } else { 140.0 })
  }

  panic("{target} is out of reach")
}

fn Phone.expect_to_play(self) {
  picture = @tab.bounding_box(css(".board"))
  expect picture.width <= @width - 44.0 and picture.height <= @height
  for _ in 0..5 { @reach_and_tap("Shorter rope") }
  expect text_of(@tab, "#rope-length, #fences-left") == "3.5 m | 1 of 2"
  for button in ["Let her graze", "Skip to the end"] { @reach_and_tap(button) }
  expect text_of(@tab, "#score b, #tufts") == "44% | 878 eaten + 1,074 standing = 1,952 tufts"
  for button in ["Try again", "Undo"] { @reach_and_tap(button) }
  expect text_of(@tab, "#rope-length") == "4.0 m" and @tab.is_disabled("Undo")
  @reach_and_tap("The Avenue")
  expect text_of(@tab, "h2") == "The Avenue"
}

test "a small phone that's held sideways is played by swipes and taps alone" {
  set_time_limit(240s)
  (width, height) = each((667, 375), (740, 360), (568, 320))
  Phone(width, height).expect_to_play()
}

test "so is one that's scrolled to the main button, and then turned sideways" {
  set_time_limit(120s)
  upright = Phone(375, 667)
  upright.tab.scroll_by(css("aside"), 0.0, 135.0)
  expect upright.scrolled() >= 135.0
  upright.resized(667, 375).expect_to_play()
}

// The picture may be scrolled to the middle, which leaves half of the spare height on each side.
fn Phone.narrowest_strip(self) -> F64 {
  picture = @tab.bounding_box(css(".board"))
  beside = max(picture.x, @width - picture.x - picture.width)
  max(beside, (@height - picture.height) / 2.0)
}

// A browser gives the picture a touch that just misses it, so that much of a strip doesn't scroll.
const near_miss = 16.0

test "on every touch screen the picture fits, and always leaves a strip to scroll by" {
  set_time_limit(240s)
  var rng = random.new(1), sizes: List<(Int, Int)> = []
  for long in [568, 667, 760, 761, 844, 1024, 1366] {
    for short in [320, 375, long - 100, long - 1, long] { sizes.push((long, short)) }
    for _ in 0..3 {
      side = long + rng.below(100)
      sizes.push((side, 320 + rng.below(side - 320)))
    }
  }

  first = Phone(390, 800)
  for (width, height) in sizes.flat_map(((long, short)) => [(long, short), (short, long)]) {
    phone = first.resized(width, height)
    picture = phone.tab.bounding_box(css(".board"))
    expect 0.0 <= picture.x and picture.x + picture.width <= phone.width
    expect 300.0 <= picture.width and picture.height <= phone.height
    expect phone.narrowest_strip() >= 44.0 + near_miss
  }
}
