// What's in sight on a touch screen, where Stet's look makes the controls larger.
import test_tabs { BrowserTab, css, role }
import ./hands { click_at, graze_at_once, open_touch_screen }
import ./rules/levels
import ./samples { yard_link }

with test_tabs

fn open_on_phone() -> BrowserTab { open_touch_screen(390, 800, address: yard_link) }

fn expect_in_sight(tab: BrowserTab, buttons: [Str]) {
  expect tab.bounding_box(css("html")).y == 0.0 and not tab.overflows_horizontally(css("html"))
  for box in tab.bounding_boxes(css("#name, .board")) + buttons.map(it => tab.bounding_box(it)) {
    expect 0.0 <= box.x and box.x + box.width <= 390.0
    expect 0.0 <= box.y and box.y + box.height <= 800.0
  }

  for button in buttons {
    expect tab.bounding_box(button).height >= 44.0 and not tab.overflows_horizontally(button)
  }
}

test "each garden's name, its picture and its buttons are in sight without scrolling" {
  set_time_limit(120s)
  tab = open_on_phone()
  for title in levels.all.map(level => level.title) + ["My Garden", "A Friend's Garden"] {
    tab.tap(role(:button, title))
    expect tab.texts(css("#name")) == [title] and tab.is_visible(css("#name"))
    expect_in_sight(tab, ["Let her graze"])
  }

  expect_in_sight(tab, ["Copy to My Garden"])
}

test "they stay in sight with a best score, a borrowed plan and a message" {
  set_time_limit(120s)
  tab = open_on_phone()
  graze_at_once(tab)
  tab.visit("{yard_link}:12000-2000-4000")
  expect_in_sight(tab, ["Copy to My Garden", "Let her graze"])
  tab.tap("Copy to My Garden")
  expect_in_sight(tab, ["Lay out", "Let her graze"])
}

test "Try again is in sight under a borrowed plan's verdict, with a tulip lost" {
  set_time_limit(120s)
  tab = open_touch_screen(390, 800, address: "{yard_link}:4400-2000-4000")
  tab.tap("Copy to My Garden")
  graze_at_once(tab)
  expect tab.count(css(".unscored, .losses li")) == 2
  expect_in_sight(tab, ["Try again"])
}

test "Done is in sight, and stays still, whatever is selected" {
  set_time_limit(120s)
  tab = open_on_phone()
  for button in ["Copy to My Garden", "Lay out"] { tab.click(button) }
  expect_in_sight(tab, ["Done"])
  done = tab.bounding_box("Done")
  for (x, y) in [(5000, 4000), (3500, 4000), (8000, 1750)] {
    click_at(tab, x, y)
    expect tab.is_visible("Remove") and tab.bounding_box("Done") == done
  }
}
