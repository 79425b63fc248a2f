import test_tabs { css, wait }
import ./hands {
  click_at, color_of, drag, is_shaded, open_garden, pixel_of, point, shows_post, shows_stake,
  start_drag, text_of,
}

with test_tabs

test "a drag draws a fence, which cuts her reach at once, until there are none left" {
  tab = open_garden()
  expect is_shaded(tab, 2750, 7700)
  start_drag(tab, (1750, 4500), (3750, 4500))
  expect not is_shaded(tab, 2750, 7700)
  tab.pointer_up()
  expect shows_post(tab, 1750, 4500) and text_of(tab, "#fences-left") == "0 of 2"

  drag(tab, (8000, 7000), (9000, 7000))
  expect not shows_post(tab, 8000, 7000) and shows_stake(tab, 2750, 4000)
  expect text_of(tab, ".hint") == "You've used all of your fences. Move one, or remove one first."
}

test "the stake is moved by a click or a drag, but not into a bed" {
  tab = open_garden()
  click_at(tab, 1020, 6980)
  expect shows_stake(tab, 1000, 7000)
  drag(tab, (1000, 7000), (2000, 6000))
  expect shows_stake(tab, 2000, 6000)
  click_at(tab, 6750, 3250)
  expect shows_stake(tab, 2000, 6000)
  expect text_of(tab, ".hint") == "The stake has to go in the grass."
}

test "a fence is moved by its middle, and swung by a post" {
  tab = open_garden()
  drag(tab, (3875, 3500), (3875, 6500))
  expect shows_post(tab, 3500, 5750) and shows_post(tab, 4250, 7500)
  drag(tab, (4250, 7500), (5000, 5750))
  expect shows_post(tab, 3500, 5750) and shows_post(tab, 5000, 5750)
}

test "the selected fence is the one that's removed" {
  tab = open_garden()
  drag(tab, (1000, 7000), (3000, 7000))
  click_at(tab, 3875, 3500)
  tab.click("Remove selected")
  expect shows_post(tab, 1000, 7000) and not shows_post(tab, 4250, 4500)
  tab.click("Remove last")
  expect text_of(tab, "#fences-left") == "2 of 2" and tab.is_disabled("Remove last")
}

test "a click that ends a selection leaves the stake alone" {
  tab = open_garden()
  click_at(tab, 3875, 3500)
  click_at(tab, 1000, 7000)
  expect tab.is_visible("Remove last") and shows_stake(tab, 2750, 4000)
}

test "an interrupted touch draws nothing" {
  tab = open_garden()
  (x, y) = pixel_of(tab, 1000, 7000)
  tab.finger_down(css(".board"), x, y)
  tab.finger_move(css(".board"), x + 100.0, y)
  expect text_of(tab, "#fences-left") == "0 of 2"
  tab.cancel_touch()
  expect text_of(tab, "#fences-left") == "1 of 2" and shows_stake(tab, 2750, 4000)
}

test "pointing at the grass measures the way to it" {
  tab = open_garden()
  point(tab, 8000, 7000)
  wait(100ms)
  expect color_of(tab, "#scene", 8000, 6640).a == 255

  // The straight line of 6047 mm clears the post at (4250, 4500).
  expect text_of(tab, "#measure") == "This spot takes 6.1 m of rope."

  // This is 1582 mm and then 1768 mm round the post, though it's only 2850 mm in a straight line.
  point(tab, 5500, 3250)
  expect text_of(tab, "#measure") == "This spot takes 3.4 m of rope."
  tab.hover("Rope")
  wait(100ms)
  expect color_of(tab, "#scene", 8000, 6640).a == 0
}
