import test_tabs { BrowserTab, css }
import ./hands { open_garden, text_of }

with test_tabs

fn press_all(tab: BrowserTab, keys: Str) {
  for key in keys.split(' ') { tab.press_in(css(".board"), key) }
}

test "the stake is moved and a fence is drawn by keys alone" {
  tab = open_garden()
  press_all(tab, "enter shift+left up enter shift+down space shift+right right space")
  expected = "The garden, in meters from its top left. The stake is at (1.75, 3.75)."
    + " A fence runs from (3.50, 2.75) to (4.25, 4.50)."
    + " A fence runs from (1.75, 4.75) to (3.00, 4.75)."
  expect tab.name_of(css(".board")) == expected
}

test "a fence that's left half drawn is dropped when the focus moves on" {
  tab = open_garden()
  press_all(tab, "shift+down enter shift+left")
  expect text_of(tab, "#fences-left") == "0 of 2"
  tab.press("tab")
  expect text_of(tab, "#fences-left") == "1 of 2"
}
