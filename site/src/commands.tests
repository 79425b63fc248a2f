import test_tabs
import ./hands { click_at, drag, open_garden, shows_post, shows_stake, start_drag, text_of }

with test_tabs

const readout = "#rope-length, #fences-left"

test "a drag is one step to undo, and so is a run of changes to the rope" {
  tab = open_garden()
  tab.press("[")
  drag(tab, (1000, 7000), (3000, 7000))
  for _ in 0..3 { tab.press("]") }
  expect text_of(tab, readout) == "4.2 m | 0 of 2"
  for expected in ["3.9 m | 0 of 2", "3.9 m | 1 of 2", "4.0 m | 1 of 2"] {
    tab.click("Undo")
    expect text_of(tab, readout) == expected
  }

  expect tab.is_disabled("Undo")
  tab.press("ctrl+shift+z")
  expect text_of(tab, readout) == "3.9 m | 1 of 2"
  tab.press("[")
  expect tab.is_disabled("Redo")
}

test "a step that's redone is still there after a reload" {
  tab = open_garden()
  for key in ["]", "ctrl+z", "ctrl+shift+z"] { tab.press(key) }
  tab.reload()
  expect text_of(tab, readout) == "4.1 m | 1 of 2"
}

test "a key that's pressed in the middle of a drag abandons it" {
  tab = open_garden()
  tab.press("]")
  start_drag(tab, (1000, 7000), (3000, 7000))
  expect shows_post(tab, 3000, 7000)
  tab.press(each("escape", "ctrl+z", "g"))
  tab.pointer_up()
  expect not shows_post(tab, 3000, 7000) and shows_stake(tab, 2750, 4000)
}

test "Backspace and Delete only remove a fence that's selected" {
  key = each("backspace", "delete")
  tab = open_garden()
  tab.press(key)
  expect text_of(tab, "#fences-left") == "1 of 2"
  click_at(tab, 3875, 3500)
  tab.press(key)
  expect text_of(tab, "#fences-left") == "2 of 2"
}

test "peeking and starting over can be undone" {
  tab = open_garden()
  tab.press("]")
  tab.click("Show the gardener's plan")
  expect text_of(tab, "#score, #danger") == "Lawn in reach 80% | The tulips are safe."
  tab.click("Start this garden over")
  expect text_of(tab, readout) == "4.0 m | 1 of 2"
  for _ in 0..2 { tab.press("ctrl+z") }
  expect text_of(tab, readout) == "4.1 m | 1 of 2"
}

test "nothing is undone while she's loose, or from another garden" {
  tab = open_garden()
  for key in ["]", "g", "ctrl+z", "g", "[", "g"] { tab.press(key) }
  expect text_of(tab, readout) == "4.1 m | 1 of 2" and tab.is_enabled("Undo")
  tab.click("Show Day")
  expect tab.is_disabled("Undo")
}

test "the help keeps keys from the garden until it's closed" {
  tab = open_garden()
  tab.click("How to play")
  tab.press("]")
  tab.click("Back to the garden")
  tab.press("[")
  expect text_of(tab, "h2, #rope-length") == "The Cottage Lawn | 3.9 m"
}

test "the goat stays muted after a reload" {
  tab = open_garden()
  expect tab.attribute("Mute the goat", "aria-pressed") == "false"
  tab.click("Mute the goat")
  tab.reload()
  expect tab.attribute("Mute the goat", "aria-pressed") == "true"
}

test "holding G down doesn't skip the show" {
  tab = open_garden()
  tab.key_down("g")
  tab.key_repeat("g")
  tab.key_up("g")
  expect tab.is_visible("Skip to the end")
}
