import test_tabs { open_blank_tab, wait }
import ./hands {
  best_on, click_at, contents, drag, go_to_friends, graze_at_once, is_borrowed, open_garden,
  shows_stake, start_drag, targets_on, text_of,
}
import ./samples { one_bed }

with test_tabs

test "each garden keeps its own plan, even after a reload" {
  set_time_limit(120s)
  tab = open_garden()
  click_at(tab, 1000, 7000)
  tab.click("The Potting Shed")
  expect text_of(tab, "h2, #fences-left") == "The Potting Shed | 3 of 3"
  click_at(tab, 9000, 1000)
  tab.reload()
  wait(200ms)
  expect text_of(tab, "h2") == "The Potting Shed" and shows_stake(tab, 9000, 1000)
  tab.click("The Cottage Lawn")
  expect shows_stake(tab, 1000, 7000)
}

test "Undo brings back a plan that a link replaced, even on a later visit" {
  set_time_limit(120s)
  tab = open_garden()
  drag(tab, (1000, 7000), (3000, 7000))
  tab.visit("/#cottage:2200-500-500")
  tab.reload()
  expect tab.is_enabled("Undo")
  tab.click("Undo")
  expect text_of(tab, "#rope-length, #fences-left") == "4.0 m | 0 of 2"
}

test "Undo brings back a plan that the gardener's replaced, even after the next garden" {
  set_time_limit(120s)
  tab = open_garden()
  tab.type("Rope", "1100")
  tab.click("Show the gardener's plan")
  graze_at_once(tab)
  tab.click("Next garden")
  tab.click("The Cottage Lawn")
  expect tab.is_enabled("Undo")
  tab.click("Undo")
  expect text_of(tab, "#rope-length, #fences-left") == "1.1 m | 1 of 2"
}

test "each garden shows its own targets and its stock of fences" {
  tab = open_garden()
  gardens: List<(Text, Text)> = [
    ("The Potting Shed", "Bronze 48% | Silver 57% | Gold 64% | 3 of 3"),
    ("The Centerpiece", "Bronze 45% | Silver 60% | Gold 73% | 4 of 4"),
    ("The Avenue", "Bronze 41% | Silver 45% | Gold 49% | 3 of 3"),
    ("The Walled Garden", "Bronze 50% | Silver 62% | Gold 72% | 3 of 3"),
    ("The Serpentine", "Bronze 55% | Silver 72% | Gold 87% | 4 of 4"),
    ("Four Corners", "Bronze 47% | Silver 55% | Gold 63% | 4 of 4"),
    ("Show Day", "Bronze 40% | Silver 55% | Gold 70% | 8 of 8"),
    ("The Cottage Lawn", "Bronze 62% | Silver 70% | Gold 77% | 1 of 2"),
  ]
  for (title, expected) in gardens {
    tab.click(title)
    expect text_of(tab, ".targets li, #fences-left") == expected
  }
}

test "the best score is kept, and neither a worse one nor one that cost tulips replaces it" {
  set_time_limit(120s)
  tab = open_blank_tab()
  tab.store(:local, "plans", `{"cottage":"7800-2000-7750-6000-4000-8000-4000-6000-4000-6000-2000"}`)
  tab.visit("/")
  graze_at_once(tab)
  tab.click("Next garden")
  expect text_of(tab, "h2") == "The Potting Shed"

  for rope in ["12000", "1000"] {
    tab.click("The Cottage Lawn, gold")
    tab.type("Rope", rope)
    graze_at_once(tab)
    expect not tab.is_visible("Next garden")
  }

  tab.reload()
  expect text_of(tab, "#score small") == "(best 80%)"
}

test "leaving a garden while she grazes scores nothing, and the next has its own losses" {
  tab = open_garden()
  tab.type("Rope", "1000")
  tab.click("Let her graze")
  wait(300ms)
  tab.click("The Potting Shed")
  wait(3s)
  expect tab.stored(:local, "best") is none

  tab.type("Rope", "3300")
  graze_at_once(tab)
  expect text_of(tab, "#tufts") == "706 eaten + 1,078 standing = 1,784 tufts"
  expect text_of(tab, "#lost, .losses li")
    == "Flowers lost 16 | White Dream 8 of 19 | Ballerina 8 of 19"
}

test "saved data that makes no sense is ignored" {
  tab = open_blank_tab()
  tab.store(:local, "garden", `"nowhere"`)
  tab.store(:local, "plans", `{"cottage":"9000-6750-3250"}`)
  tab.store(:local, "best", "[")
  tab.visit("/")
  expect text_of(tab, "h2, #rope-length") == "The Cottage Lawn | 4.0 m"
}

test "a plan that an earlier version saved is kept, and can be gone back to" {
  tab = open_blank_tab()
  tab.store(:local, "plans", `{"cottage":"1100-500-500","shed":"2200-500-500"}`)
  tab.visit("/#cottage:3300-500-500")
  tab.click("Undo")
  expect text_of(tab, "#rope-length") == "1.1 m" and tab.is_disabled("Undo")
  tab.click("The Potting Shed")
  expect text_of(tab, "#rope-length") == "2.2 m"
}

// The page wrote these, and players' browsers hold the like, so their form mustn't change.
const saved_values: List<(Text, Text)> = [
  ("garden", `"mine"`),
  ("friend", `"friend:1,white_dream-8500-6500-500,ballerina-8500-1500-500:4000-2000-4000"`),
  ("best", `{"cottage":44,"friend:1,ballerina-8500-1500-500,white_dream-8500-6500-500":41}`),
  (
    "drafts",
    `{"cottage":{"earlier":["4000-2750-4000-3500-2750-4250-4500"],"current":"3500-2750-4000-3500-2750-4250-4500","later":[]},`
      + `"friend:1,ballerina-8500-1500-500,white_dream-8500-6500-500":{"earlier":["2000-2000-4000","3500-2000-4000"],"current":"borrowed:4000-2000-4000","later":[]},`
      + `"mine":{"earlier":["2,red_emperor-5000-4000-800:2000-2000-4000"],"current":"1,white_dream-8500-6500-500,ballerina-8500-1500-500:borrowed:4000-2000-4000","later":[]}}`,
  ),
]

test "saved steps and scores open in each kind of garden" {
  set_time_limit(120s)
  tab = open_blank_tab()
  for (key, text) in saved_values { tab.store(:local, key, text) }
  tab.visit("/")
  expect text_of(tab, "h2, #score, #rope-length") == "My Garden | Lawn in reach 51% | 4.0 m"
  expect is_borrowed(tab)
  tab.click("Undo")
  expect contents(tab) == one_bed

  go_to_friends(tab)
  expect targets_on(tab) == "Bronze 40%, Silver 45%, Gold 51%"
  expect best_on(tab) == "A Friend's Garden, bronze (best 41%)"
  expect text_of(tab, "#rope-length") == "4.0 m" and is_borrowed(tab)
  tab.click("Undo")
  expect text_of(tab, "#rope-length") == "3.5 m" and not is_borrowed(tab)

  tab.click("The Cottage Lawn")
  expect text_of(tab, "#score small, #rope-length") == "(best 44%) | 3.5 m"
}

test "a saved step that's damaged shows the opening plan, and Undo goes on past it" {
  tab = open_blank_tab()
  tab.store(:local, "drafts", `{"cottage":{"earlier":["1100-500-500"],"current":"?","later":[]}}`)
  tab.visit("/")
  expect text_of(tab, "#rope-length") == "4.0 m"
  tab.click("Undo")
  expect text_of(tab, "#rope-length") == "1.1 m"
}

test "editing and Undo still work when nothing can be saved" {
  set_time_limit(120s)
  tab = open_garden()
  tab.press("]")
  tab.set_storage_full(true)
  for button in ["Show the gardener's plan", "Start this garden over"] { tab.click(button) }
  expect tab.is_visible("Your changes couldn't be saved on this device.")
  for expected in ["7.8 m", "4.1 m", "4.0 m"] {
    tab.click("Undo")
    expect text_of(tab, "#rope-length") == expected
  }
}

test "two tabs in different gardens don't lose each other's plans" {
  set_time_limit(120s)
  (first, second) = (open_garden(), open_garden())
  second.click("Show Day")
  first.type("Rope", "1100")
  second.type("Rope", "2200")
  first.reload()
  expect text_of(first, "h2, #rope-length") == "Show Day | 2.2 m"
  second.click("The Cottage Lawn")
  expect text_of(second, "#rope-length") == "1.1 m"
}

test "an edit in a tab that was left open keeps the fence that another tab drew" {
  set_time_limit(120s)
  (first, second) = (open_garden(), open_garden())
  first.press("]")
  drag(second, (1000, 7000), (3000, 7000))
  second.close()
  first.press("]")
  first.reload()
  expect text_of(first, "#rope-length, #fences-left") == "4.2 m | 0 of 2"
}

const from_another_tab = `{"cottage":{"earlier":[],"current":"1100-500-500","later":[]}}`

test "another tab's edit ends a drag and a selection" {
  set_time_limit(120s)
  tab = open_garden()
  click_at(tab, 3875, 3500)
  start_drag(tab, (3875, 3500), (3875, 6500))
  expect tab.is_visible("Remove selected")
  tab.store(:local, "drafts", from_another_tab)
  tab.pointer_up()
  expect text_of(tab, "#rope-length, #fences-left") == "1.1 m | 2 of 2"
  expect tab.is_disabled("Remove last")
}

test "another tab's edit can be brought back, even if this one hadn't heard of it" {
  set_time_limit(120s)
  tab = open_garden()
  tab.press("]")
  tab.store(:local, "drafts", from_another_tab, is_heard: false)
  tab.press("]")
  tab.click("Undo")
  expect text_of(tab, "#rope-length, #fences-left") == "1.1 m | 2 of 2"
}

test "a goat that finishes late doesn't wipe out a better score from another tab" {
  set_time_limit(120s)
  (first, second) = (open_garden(), open_garden())
  first.type("Rope", "3000")
  first.click("Let her graze")
  second.click("Show the gardener's plan")
  click_at(second, 1750, 7750)
  graze_at_once(second)
  first.click("Skip to the end")
  expect text_of(first, "#score") == "Lawn mown (best 77%) 34%"

  // The other tab's plan has waited for her.
  first.click("Try again")
  expect text_of(first, "#rope-length") == "7.8 m"
  for _ in 0..2 { first.click("Undo") }
  expect text_of(first, "#rope-length") == "3.0 m"
}
