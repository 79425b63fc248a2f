// Copying A Friend's Garden to My Garden.
import test_tabs { BrowserTab, css }
import ./hands {
  best_on, click_at, contents, drag, go_to_friends, graze_at_once, is_borrowed, link_from,
  open_page, start_drag, targets_on, text_of, win_silver,
}
import ./samples { no_score, one_bed, other_link, peek, yard_link }

with test_tabs

const copy_button = "Copy to My Garden"
const copied = "Copied to My Garden. Undo brings your old one back."
const already = "My Garden already has this."

fn panel_on(tab: BrowserTab) -> Text { text_of(tab, "h2, #score, #rope-length, #fences-left") }

test "a copy is played, undone after a reload, changed and sent, and the friend's stays" {
  set_time_limit(240s)
  tab = open_page(address: yard_link)
  win_silver(tab)
  tab.click("Try again")
  friends = contents(tab)
  tab.click(copy_button)
  expect text_of(tab, ".hint") == copied and contents(tab) == friends
  expect panel_on(tab) == "My Garden | Lawn in reach 45% | 4.0 m | 2 of 2"
  expect targets_on(tab) == "" and tab.is_disabled(peek) and not is_borrowed(tab)
  graze_at_once(tab)
  expect text_of(tab, "#score, h3, #tufts")
    == "Lawn mown (best 45%) 45% | Ready to send | 835 eaten + 1,002 standing = 1,837 tufts"

  tab.reload()
  tab.click("Undo")
  expect panel_on(tab) == "My Garden | Lawn in reach 16% | 2.0 m | 2 of 2"
  expect contents(tab) == one_bed and tab.is_disabled("Undo")
  tab.click("Redo")
  expect panel_on(tab) == "My Garden | Lawn in reach (best 45%) 45% | 4.0 m | 2 of 2"
  expect contents(tab) == friends

  tab.click("Lay out")
  click_at(tab, 8000, 1750)
  for button in ["Remove", "Done"] { tab.click(button) }
  graze_at_once(tab)
  expect text_of(tab, "#score b, #tufts") == "43% | 835 eaten + 1,072 standing = 1,907 tufts"
  rival = open_page(address: link_from(tab), browser: "rival")
  expect targets_on(rival) == "Bronze 34%, Silver 38%, Gold 43%"
  rival.close()

  go_to_friends(tab)
  expect contents(tab) == friends and text_of(tab, "#rope-length") == "4.0 m"
  expect best_on(tab) == "A Friend's Garden, silver (best 45%)"
  expect targets_on(tab) == "Bronze 39%, Silver 44%, Gold 49%"
  tab.click("Undo")
  expect text_of(tab, "#rope-length") == "2.0 m" and tab.is_disabled("Undo")
}

test "the fences are copied too, and a second copy makes no step" {
  set_time_limit(120s)
  tab = open_page(address: yard_link)
  drag(tab, (3500, 2000), (3500, 1000))
  drag(tab, (3500, 6000), (3500, 7000))
  tab.type("Rope", "5500")
  friends = contents(tab)
  for message in [copied, already] {
    go_to_friends(tab)
    tab.click(copy_button)
    expect text_of(tab, ".hint") == message and contents(tab) == friends
    expect panel_on(tab) == "My Garden | Lawn in reach 52% | 5.5 m | 0 of 2"
  }

  tab.click("Undo")
  expect contents(tab) == one_bed and tab.is_disabled("Undo")
}

test "the allowance is copied, and so is a plan that isn't fit to send" {
  set_time_limit(120s)
  tab = open_page(address: "/#friend:0,red_emperor-2000-4000-800:4000-7000-4000")
  tab.click(copy_button)
  expect panel_on(tab) == "My Garden | Lawn in reach 12% | 2.0 m | 0 of 0"
  expect contents(tab).starts_with("The stake is at (1.50, 3.25).")
  expect text_of(tab, "#danger") == "She can reach 19 tulips!"
  tab.click("Copy a link to this plan")
  expect text_of(tab, ".hint") == "Mow at least 10% and spare every tulip first."
}

test "a grazing in My Garden scores on its own layout, though another tab copies over it" {
  set_time_limit(120s)
  first = open_page()
  for button in ["My Garden", "Let her graze"] { first.click(button) }
  second = open_page(address: yard_link)
  second.click(copy_button)
  first.click("Skip to the end")
  expect text_of(first, "#tufts") == "315 eaten + 1,635 standing = 1,950 tufts"
  first.click("Try again")
  expect panel_on(first) == "My Garden | Lawn in reach 15% | 2.0 m | 2 of 2"
  expect contents(first) == contents(second)
  first.click("Undo")
  for tab in [first, second] {
    expect contents(tab) == one_bed and best_on(tab) == "My Garden (best 16%)"
  }
}

test "it's offered only while planning in A Friend's Garden" {
  set_time_limit(120s)
  tab = open_page(address: yard_link)
  for button in ["Let her graze", "Skip to the end"] {
    tab.click(button)
    expect not tab.is_visible(copy_button)
  }

  tab.click("Try again")
  expect tab.is_visible(copy_button)
  for button in ["The Cottage Lawn", "My Garden", "Lay out"] {
    tab.click(button)
    expect not tab.is_visible(copy_button)
  }
}

test "it's reached and pressed by keys alone, and they can undo it" {
  set_time_limit(120s)
  tab = open_page(address: yard_link)
  for _ in 0..20 {
    if not tab.is_focused(copy_button) { tab.press("tab") }
  }

  tab.press(each("enter", "space"))
  expect text_of(tab, ".hint, h2") == "{copied} | My Garden" and tab.is_focused(css(".actions"))
  tab.press("ctrl+z")
  expect contents(tab) == one_bed
}

test "the second half of a double click neither copies nor starts laying out" {
  set_time_limit(120s)
  tab = open_page(address: yard_link)
  graze_at_once(tab)
  tab.double_click("Try again")
  expect text_of(tab, "h2") == "A Friend's Garden"
  tab.double_click(copy_button)
  expect text_of(tab, ".hint") == copied and tab.is_visible("Lay out")
}

test "a borrowed plan is still borrowed in the copy, and sets no best score until it's changed" {
  set_time_limit(120s)
  tab = open_page(address: yard_link)
  for button in [peek, copy_button] { tab.click(button) }
  tab.reload()
  expect is_borrowed(tab)
  graze_at_once(tab)
  expect text_of(tab, "h2, #score, h3") == "My Garden | Lawn mown 49% | Ready to send"
  expect link_from(tab) == yard_link

  tab.click("Try again")
  for x in [1000, 2000] { click_at(tab, x, 4000) }
  graze_at_once(tab)
  expect best_on(tab) == "My Garden (best 49%)"

  // A copy of the same plan doesn't take it away from its owner.
  go_to_friends(tab)
  tab.click(copy_button)
  expect text_of(tab, ".hint") == already and not is_borrowed(tab)
}

test "a copy of one's own plan over the same one, borrowed, is a step that makes it count" {
  set_time_limit(240s)
  tab = open_page(address: yard_link)
  for button in [peek, copy_button] { tab.click(button) }
  graze_at_once(tab)
  expect text_of(tab, "#score, h3") == "Lawn mown 49% | Ready to send"

  go_to_friends(tab)
  tab.click("Undo")
  tab.type("Rope", "4200")
  friends = contents(tab)
  tab.click(copy_button)
  expect text_of(tab, ".hint") == copied and not is_borrowed(tab)
  graze_at_once(tab)
  expect text_of(tab, "#score, #tufts")
    == "Lawn mown (best 49%) 49% | 903 eaten + 934 standing = 1,837 tufts"

  tab.click("Try again")
  tab.reload()
  tab.click("Undo")
  expect contents(tab) == friends and tab.value("Rope") == "4200" and is_borrowed(tab)
  tab.click("Undo")
  expect contents(tab) == one_bed and tab.is_disabled("Undo")
}

test "a borrowed copy leaves the same plan one's own, with no step" {
  set_time_limit(120s)
  tab = open_page(address: yard_link)
  tab.type("Rope", "4200")
  tab.click(copy_button)
  go_to_friends(tab)
  tab.type("Rope", "4000")
  for button in [peek, copy_button] { tab.click(button) }
  expect text_of(tab, ".hint") == already and not is_borrowed(tab)
  tab.click("Undo")
  expect contents(tab) == one_bed and tab.is_disabled("Undo")
}

test "every verdict on a borrowed plan in My Garden says that no score is kept" {
  set_time_limit(240s)
  tab = open_page(address: yard_link)
  for button in [peek, copy_button] { tab.click(button) }
  cases = [
    ("4200", "Ready to send"),
    ("500", "Still rather shaggy"),
    ("9000", "Oh no, the tulips!"),
  ]
  for (rope, headline) in cases {
    tab.type("Rope", rope)
    graze_at_once(tab)
    expect text_of(tab, "h3") == headline and tab.has_text(css(".verdict"), no_score)
    tab.click("Try again")
  }

  tab.click("Start this garden over")
  graze_at_once(tab)
  expect not tab.has_text(css(".verdict"), no_score)
}

test "a copy is a step of its own, even between changes to the rope" {
  set_time_limit(120s)
  mine = open_page()
  for button in ["My Garden", "Longer rope"] { mine.click(button) }
  other = open_page(address: other_link)
  for button in ["Shorter rope", copy_button] { other.click(button) }
  tab = [mine, other][each(0, 1)]
  for button in ["Shorter rope", "Undo"] { tab.click(button) }
  expect text_of(tab, "#rope-length") == "1.9 m" and contents(tab) != one_bed
  tab.click("Undo")
  expect text_of(tab, "#rope-length") == "2.1 m" and contents(tab) == one_bed
}

test "a copy ends another tab's drag of a bed, which would have gone over it" {
  set_time_limit(120s)
  (mine, other) = (open_page(), open_page(address: yard_link))
  for button in ["My Garden", "Lay out"] { mine.click(button) }
  start_drag(mine, (5000, 4000), (6000, 4000))
  friends = contents(other)
  other.click(copy_button)
  mine.pointer_up()
  expect contents(mine) == friends and contents(other) == friends
}

test "a copy can be made and undone when nothing can be saved" {
  set_time_limit(120s)
  tab = open_page(address: yard_link)
  tab.set_storage_full(true)
  friends = contents(tab)
  tab.click(copy_button)
  expect text_of(tab, "h2") == "My Garden" and contents(tab) == friends
  tab.click("Undo")
  expect contents(tab) == one_bed
}

test "the fullest garden is copied over 200 steps, and one Undo gives back the last of them" {
  set_time_limit(120s)
  beds = List.filled_by(6, i => "ballerina-{1000 + 1500 * i}-500-500")
  walls = List.filled_by(6, i => "wall-{1500 * i}-1500-{1500 * i + 2500}-1750")
  layout = "8,{beds.join(",")},{walls.join(",")},shed-7000-5000-9000-7000"
  fences = List.filled_by(8, i => "-{1000 + 750 * i}-3000-{1250 + 750 * i}-4750")
  tab = open_page(address: "/#friend:{layout}:2000-2000-5500:12000-2000-5500{fences.join("")}")
  steps = List.filled_by(200, i => "\"{layout}:{500 + 100 * (i % 100)}-500-7000\"")
  current = "\"3,red_emperor-5000-4000-800:borrowed:1100-2000-4000\""
  tab.store(
    :local,
    "drafts",
    (tab.stored(:local, "drafts") else "").replace(
      `{"friend:`,
      `{"mine":{"earlier":[` + steps.join(",") + `],"current":` + current + `,"later":[]},"friend:`,
    ),
  )

  friends = contents(tab)
  tab.click(copy_button)
  tab.reload()
  expect text_of(tab, "h2, #rope-length, #fences-left") == "My Garden | 12.0 m | 0 of 8"
  expect contents(tab) == friends
  tab.click("Undo")
  expect text_of(tab, "#rope-length, #fences-left") == "1.1 m | 3 of 3"
  expect contents(tab) == one_bed and is_borrowed(tab)
}
