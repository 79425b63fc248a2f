// Sending a garden to a friend.
import test_tabs { BrowserTab, css, open_blank_tab }
import ./hands {
  best_on, click_at, contents, drag, graze_at_once, is_borrowed, link_from, open_garden,
  open_my_garden, open_page, targets_on, text_of, win_silver,
}
import ./samples { one_bed, other_link, peek, yard, yard_link }

with test_tabs

const chewed = "The goat seems to have chewed that link."

// The friend has a browser of their own, which shares nothing with the maker's.
fn open_as_friend(link: Str) -> BrowserTab { open_page(address: link, browser: "friend") }

fn open_as_maker() -> BrowserTab {
  tab = open_blank_tab()
  tab.store(:local, "garden", `"mine"`)
  tab.store(
    :local,
    "drafts",
    `{"mine":{"earlier":[],"current":"` + yard + `:4200-2000-4000","later":[]}}`,
  )
  tab.visit("/")
  tab.set_frame_rate(1)
  tab
}

test "no link is copied until the plan is fit to send, and then she needn't have grazed" {
  set_time_limit(120s)
  tab = open_my_garden()
  for rope in ["1500", "2400"] {
    tab.type("Rope", rope)
    tab.click("Copy a link to this plan")
    expect text_of(tab, ".hint") == "Mow at least 10% and spare every tulip first."
    expect tab.copied() is none
  }

  tab.type("Rope", "1600")
  expect targets_on(open_as_friend(link_from(tab))) == "Bronze 8%, Silver 9%, Gold 10%"
}

test "a friend gets the layout and its targets, and sees the sender's plan only by asking" {
  set_time_limit(120s)
  maker = open_as_maker()
  expect link_from(maker) == yard_link
  friend = open_as_friend(yard_link)
  expect text_of(friend, "h2, #rope-length") == "A Friend's Garden | 2.0 m"
  expect contents(friend) == contents(maker) and not is_borrowed(friend)
  expect targets_on(friend) == "Bronze 39%, Silver 44%, Gold 49%"
  expect friend.count(css("nav button")) == 10 and not friend.is_visible("Lay out")

  friend.click(peek)
  graze_at_once(friend)
  expect text_of(friend, "#score") == "Lawn mown 49%" and not friend.is_visible("Next garden")
  expect friend.has_text(css(".verdict"), "It would win gold.")
  for button in ["Try again", peek] { friend.click(button) }
  expect text_of(friend, ".hint") == "You already have this plan."
  friend.click("Undo")
  win_silver(friend)

  friend.click("My Garden")
  expect contents(friend) == one_bed
  expect best_on(friend) == "My Garden" and friend.is_disabled("Undo")
}

test "the friend's reply lends their plan to the maker, and leaves My Garden alone" {
  set_time_limit(120s)
  (maker, friend) = (open_as_maker(), open_as_friend(yard_link))
  graze_at_once(maker)
  friend.type("Rope", "4000")
  maker.visit(link_from(friend))
  expect targets_on(maker) == "Bronze 39%, Silver 44%, Gold 49%"
  expect text_of(maker, "#rope-length") == "4.0 m" and is_borrowed(maker)
  expect best_on(maker) == "A Friend's Garden"
  maker.click("Undo")
  expect text_of(maker, "#rope-length") == "2.0 m" and not is_borrowed(maker)

  maker.click("My Garden")
  expect text_of(maker, "#score small, #rope-length") == "(best 49%) | 4.2 m"
  expect maker.is_disabled("Undo")
}

test "a newer layout starts afresh, and an older one returns with its plan, steps and best" {
  set_time_limit(120s)
  maker = open_my_garden()
  click_at(maker, 7000, 4000)
  maker.click("Lay out")
  drag(maker, (5000, 4000), (2000, 4000))
  maker.click("Done")
  maker.type("Rope", "4000")
  expect text_of(maker, "#score b") == "59%" and link_from(maker) == other_link
  maker.close()

  friend = open_as_friend(yard_link)
  win_silver(friend)
  friend.visit(other_link)
  friend.reload()
  expect contents(friend).starts_with("The stake is at (1.50, 3.25).")
  expect targets_on(friend) == "Bronze 47%, Silver 53%, Gold 59%"
  expect best_on(friend) == "A Friend's Garden" and friend.is_disabled("Undo")

  friend.visit(yard_link)
  expect best_on(friend) == "A Friend's Garden, silver (best 45%)"
  expect text_of(friend, "#rope-length") == "4.0 m" and friend.is_enabled("Undo")
}

test "a better plan for the same layout raises the targets, and a chewed link changes nothing" {
  set_time_limit(120s)
  (maker, friend) = (open_as_maker(), open_as_friend(yard_link))
  win_silver(friend)
  drag(maker, (3500, 2000), (3500, 1000))
  drag(maker, (3500, 6000), (3500, 7000))
  maker.type("Rope", "5500")
  expect text_of(maker, "#score b") == "52%"
  for link in [link_from(maker), yard_link.replace("4200", "4400")] {
    friend.visit(link)
    expect targets_on(friend) == "Bronze 41%, Silver 46%, Gold 52%"
    expect best_on(friend) == "A Friend's Garden, bronze (best 45%)"
    expect text_of(friend, "#rope-length") == "4.0 m" and not is_borrowed(friend)
  }

  expect text_of(friend, ".hint") == chewed
}

test "a link whose last plan is chewed doesn't bring its garden either" {
  tab = open_garden(address: "{yard_link}:4000-5000-4000")
  expect text_of(tab, ".hint, h2") == "{chewed} | The Cottage Lawn"
  expect tab.count(css("nav button")) == 9
}

test "a grazing scores on its own layout, though another tab opens a newer link" {
  set_time_limit(120s)
  first = open_page(address: yard_link)
  first.type("Rope", "4000")
  first.click("Let her graze")
  second = open_page(address: other_link)
  first.click("Skip to the end")
  expect text_of(first, "h3") == "Silver rosette!"
  expect best_on(first) == "A Friend's Garden, silver (best 45%)"
  first.click("Try again")
  for tab in [first, second] {
    expect targets_on(tab) == "Bronze 47%, Silver 53%, Gold 59%"
      and best_on(tab) == "A Friend's Garden"
  }

  second.visit(yard_link)
  for tab in [first, second] {
    expect best_on(tab) == "A Friend's Garden, silver (best 45%)"
  }
}

test "a saved garden that's damaged, or that can't be won, isn't in the row" {
  tab = open_blank_tab()
  tab.store(:local, "garden", `"friend"`)
  saved = each("friend:{yard}:4400-2000-4000", "shed:2000-500-500")
  tab.store(:local, "friend", "\"{saved}\"")
  tab.visit("/")
  expect text_of(tab, "h2") == "The Cottage Lawn" and tab.count(css("nav button")) == 9
}

test "a garden can be received and played when nothing can be saved" {
  set_time_limit(120s)
  tab = open_garden()
  tab.set_storage_full(true)
  tab.visit(yard_link)
  win_silver(tab)
}
