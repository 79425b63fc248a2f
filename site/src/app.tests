import test_tabs { BrowserTab, css, role, wait }
import ./hands { color_of, is_shaded, open_garden }
import ./rules/levels

with test_tabs

// The first garden opens with the stake at (2750, 4000), 4 m of rope, and a fence from (3500, 2750)
// to (4250, 4500). Those posts are 1458 mm and 1582 mm from the stake.

test "the shade is a circle in the open, and a smaller, warmer arc behind the fence" {
  tab = open_garden()
  expect is_shaded(tab, 1750, 250) and not is_shaded(tab, 1250, 150)
  expect is_shaded(tab, 6300, 3400) and not is_shaded(tab, 6550, 3400)
  expect color_of(tab, "#shade", 5000, 4000).g < color_of(tab, "#shade", 3000, 4300).g - 10
}

test "the shade follows the length of the rope" {
  tab = open_garden()
  tab.type("Rope", "2000")
  tab.click("Longer rope")
  expect tab.texts(css("#rope-length")) == ["2.1 m"]
  expect is_shaded(tab, 2750, 1960) and not is_shaded(tab, 2750, 1800)

  tab.type("Rope", "600")
  tab.click("Shorter rope")
  expect tab.texts(css("#rope-length")) == ["0.5 m"] and tab.is_disabled("Shorter rope")
}

test "the rope is drawn round the end of the fence, and not through it" {
  tab = open_garden()

  // It hangs 150 mm above the line from the stake to the post at (4250, 4500).
  expect color_of(tab, "#scene", 3500, 4100).a == 255
  expect color_of(tab, "#scene", 3400, 3740).a == 0
}

// The mark is the only thing near a tulip that's almost black.
fn has_mark(tab: BrowserTab, x: Int, y: Int) -> Bool {
  colors = [90, 105, 120].map(right => color_of(tab, "#scene", x + right, y - 220))
  colors.any(color => color.a == 255 and color.r < 90 and color.g < 90)
}

test "a tulip is marked only while she can reach it" {
  tab = open_garden()
  expect has_mark(tab, 6430, 3804) and not has_mark(tab, 7070, 3804)
  tab.type("Rope", "3000")
  wait(200ms)
  expect not has_mark(tab, 6430, 3804)
}

test "on a phone, the garden and the main button are on the screen together" {
  tab = open_garden()
  tab.resize(390, 800, pixel_ratio: 2.0)
  wait(200ms)
  button = tab.bounding_box("Let her graze")
  expect button.y + button.height <= 800.0 and not tab.overflows_horizontally(css("html"))
  expect is_shaded(tab, 6300, 3400) and not is_shaded(tab, 6600, 3400)
}

test "on a phone, each garden's name is on the screen along with them" {
  set_time_limit(120s)
  tab = open_garden(address: "/#friend:2,red_emperor-5000-4000-800:2000-2000-4000")
  tab.resize(390, 800)
  tab.set_frame_rate(1)
  for title in levels.all.map(level => level.title) + ["My Garden", "A Friend's Garden"] {
    tab.click(role(:button, title))
    (name, button) = (tab.bounding_box(css("#name")), tab.bounding_box("Let her graze"))
    expect tab.texts(css("#name")) == [title] and tab.is_visible(css("#name"))
    expect 0.0 <= name.y and name.x + name.width <= 390.0 and button.y + button.height <= 800.0
    expect not name.overlaps(tab.bounding_box(css("h1")))
  }
}

test "random use doesn't break the page" {
  set_time_limit(120s)
  open_garden().run_random_steps(40)
}
