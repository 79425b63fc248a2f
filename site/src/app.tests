import test_tabs { css }
import ./hands { color_of, is_shaded, open_garden }

with test_tabs

// The first garden opens with the stake at (3750, 4500), 4 m of rope, and a fence from (5250, 3000)
// to (5500, 4750). Those posts are 2122 mm and 1768 mm from the stake.

test "the shade is a circle in the open, and a smaller, warmer arc behind the fence" {
  tab = open_garden()
  expect is_shaded(tab, 3750, 600) and not is_shaded(tab, 3750, 400)
  expect is_shaded(tab, 6900, 3200) and not is_shaded(tab, 7250, 3100)
  expect color_of(tab, "#shade", 6000, 4300).g < color_of(tab, "#shade", 4500, 4300).g - 20
}

test "the shade follows the length of the rope" {
  tab = open_garden()
  tab.type("Rope", "2000")
  tab.click("Longer rope")
  expect tab.texts(css("#rope-length")) == ["2.1 m"]
  expect is_shaded(tab, 3750, 2450) and not is_shaded(tab, 3750, 2300)

  tab.type("Rope", "600")
  tab.click("Shorter rope")
  expect tab.texts(css("#rope-length")) == ["0.5 m"] and tab.is_disabled("Shorter rope")
}
