// When a message ends, and whether what it says of Undo is true.
import test_tabs { BrowserTab }
import ./copying { go_to_friends }
import ./hands { is_borrowed, text_of }
import ./sending { open_as_friend, yard_link }

with test_tabs

const usual_hint = "Drag across the grass to draw a fence, or click it to set the stake there."
const bare_link = "/#friend:0,red_emperor-2000-4000-800:4000-7000-4000"

test "the message about a copy doesn't follow the player back to A Friend's Garden" {
  set_time_limit(120s)
  tab = open_as_friend(yard_link)
  tab.type("Rope", "4000")
  tab.click("Copy to My Garden")
  go_to_friends(tab)
  expect text_of(tab, ".hint") == usual_hint
}

test "a link promises Undo only if its layout was there already, and Undo ends the promise" {
  set_time_limit(120s)
  tab = open_as_friend(each("/", yard_link))
  tab.visit("{bare_link}:3000-7000-4000")
  expect text_of(tab, ".hint") == "This garden and plan came from a link."
  expect text_of(tab, "#score b, #rope-length") == "36% | 3.0 m" and is_borrowed(tab)
  tab.visit("{bare_link}:3500-7000-4000")
  expect text_of(tab, ".hint") == "This plan came from a link. Undo brings yours back."
  tab.click("Undo")
  expect text_of(tab, ".hint, #rope-length")
    == "Drag the stake, a fence or a post to move it. | 3.0 m"
}
