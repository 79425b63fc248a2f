// When a plan is borrowed and when it's the player's own, and what each of those wins.
import test_tabs { BrowserTab, becomes_true, css, open_blank_tab }
import ./hands {
  click_at, drag, graze_at_once, is_borrowed, link_from, open_garden, open_page, point, shows_stake,
  start_drag, text_of,
}
import ./samples { no_score, peek, yard_link }

with test_tabs

// Its stake is at (2000, 7750), and fences run from (6000, 4000) to (8000, 4000) and (6000, 2000).
fn open_gardeners_plan() -> BrowserTab {
  tab = open_garden()
  tab.click(peek)
  tab
}

test "moving the stake, or moving, swinging or removing a fence, makes a plan the player's own" {
  set_time_limit(120s)
  tab = open_gardeners_plan()
  drags = [((2000, 7750), (1000, 7000)), ((7000, 4000), (7000, 5000)), ((8000, 4000), (7500, 5000))]
  for (from, to) in drags {
    expect is_borrowed(tab)
    drag(tab, from, to)
    expect not is_borrowed(tab)
    tab.click("Undo")
  }

  tab.click("Remove last")
  expect not is_borrowed(tab)
}

test "so does drawing a fence, or moving the stake and then moving it back" {
  set_time_limit(120s)
  tab = open_garden(address: "/#cottage:2200-500-500")
  drag(tab, (1000, 7000), (3000, 7000))
  expect not is_borrowed(tab)
  tab.click("Undo")
  expect is_borrowed(tab)
  click_at(tab, 1000, 7000)
  click_at(tab, 500, 500)
  expect not is_borrowed(tab) and tab.name_of(css(".board")).ends_with("(0.50, 0.50).")
}

test "an edit that's refused, cancelled or ends where it began leaves it borrowed" {
  set_time_limit(120s)
  tab = open_gardeners_plan()
  click_at(tab, 6750, 3250)
  drag(tab, (1000, 1000), (2000, 1000))

  start_drag(tab, (2000, 7750), (1000, 7000))
  tab.press("escape")
  tab.pointer_up()

  for (x, y) in [(2000, 7750), (7000, 4000), (8000, 4000)] {
    start_drag(tab, (x, y), (x - 500, y + 250))
    point(tab, x, y)
    tab.pointer_up()
  }

  expect is_borrowed(tab)
  tab.click("Undo")
  expect not is_borrowed(tab) and tab.is_disabled("Undo")
}

test "starting over gives a plan of one's own, even from a borrowed copy of the opening plan" {
  set_time_limit(120s)
  tab = open_garden(address: "/#cottage:4100-2750-4000-3500-2750-4250-4500")
  tab.click("Shorter rope")
  expect is_borrowed(tab) and text_of(tab, "#rope-length") == "4.0 m"
  tab.click("Start this garden over")
  expect not is_borrowed(tab)
  tab.click("Undo")
  expect is_borrowed(tab)
}

test "saved plans and steps from before there was borrowing are the player's own" {
  set_time_limit(120s)
  gardeners = "7800-2000-7750-6000-4000-8000-4000-6000-4000-6000-2000"
  tab = open_blank_tab()
  tab.store(
    :local,
    "drafts",
    `{"cottage":{"earlier":["1100-500-500"],"current":"`
      + gardeners
      + `","later":["2200-500-500"]}}`,
  )
  tab.visit("/")

  // This is the plan that's there already, so it costs neither its ownership nor the step to redo.
  tab.click(peek)
  for (button, rope) in [("Redo", "2.2 m"), ("Undo", "7.8 m"), ("Undo", "1.1 m")] {
    tab.click(button)
    expect text_of(tab, "#rope-length") == rope and not is_borrowed(tab)
  }
}

test "a link is compared with the garden's latest plan, and not with the one that she's grazing" {
  set_time_limit(120s)
  (first, second) = (open_garden(address: "/#cottage:2200-500-500"), open_garden())
  first.click("Let her graze")
  click_at(second, 1000, 7000)
  (link, is_lent) = each(("2200-1000-7000", false), ("2200-500-500", true))
  first.visit("/#cottage:{link}")
  for tab in [first, second] { expect is_borrowed(tab) == is_lent }
}

test "Undo is promised only when the plan that arrives isn't the one that's there" {
  set_time_limit(120s)
  tab = open_gardeners_plan()
  expect text_of(tab, ".hint") == "This is the gardener's plan. Undo brings yours back."
  tab.click(peek)
  expect text_of(tab, ".hint") == "You already have this plan."
  tab.visit("/#cottage:2200-500-500")
  expect text_of(tab, ".hint") == "This plan came from a link. Undo brings yours back."
  tab.visit("/#cottage:2200-500-500")
  expect text_of(tab, ".hint") == "You already have this plan."
}

// The rest are about what a borrowed plan wins, which is nothing.

fn expect_would_win(tab: BrowserTab, prize: Str) {
  expect text_of(tab, "h3, .verdict p")
    == "A borrowed plan | It would win {prize}. Move the stake or a fence to make it yours."
  expect tab.count(css(".verdict .ribbon")) == 0
}

fn expect_no_best(tab: BrowserTab) {
  expect tab.count(css("#score small, nav .ribbon")) == 0 and tab.stored(:local, "best") is none
}

test "the gardener's plan is grazed like any other, and leads on, but wins nothing" {
  set_time_limit(120s)
  tab = open_garden()
  tab.click(peek)
  expect is_borrowed(tab)
  tab.click("Let her graze")
  match each("watched", "skipped") {
    "skipped" => tab.click("Skip to the end")
    else => expect becomes_true(60s, () => tab.is_visible("Try again"))
  }

  expect text_of(tab, "#score, #tufts")
    == "Lawn mown 80% | 1,564 eaten + 388 standing = 1,952 tufts"
  expect_would_win(tab, "gold")
  expect_no_best(tab)
  expect tab.is_visible("Next garden")
}

test "a borrowed plan wins nothing with another rope either, even after a reload" {
  set_time_limit(120s)
  tab = open_garden()
  tab.click(peek)
  tab.click("Shorter rope")
  tab.reload()
  cases: List<(Text, Int, Text)> = [
    ("7700", 78, "gold"),
    ("7300", 71, "silver"),
    ("6700", 63, "bronze"),
    ("6600", 61, "no rosette"),
  ]
  expect tab.value("Rope") == "7700"
  for (rope, percent, prize) in cases {
    tab.type("Rope", rope)
    graze_at_once(tab)
    expect text_of(tab, "#score") == "Lawn mown {percent}%"
    expect_would_win(tab, prize)
    expect_no_best(tab)
    expect tab.is_visible("Next garden") == (prize != "no rosette")
    tab.click("Try again")
  }
}

test "it counts once the stake is moved, and Undo makes it borrowed again" {
  set_time_limit(120s)
  tab = open_garden()
  tab.click(peek)
  click_at(tab, 6750, 3250)
  expect is_borrowed(tab) and text_of(tab, ".hint") == "The stake has to go in the grass."
  click_at(tab, 1750, 7750)
  expect not is_borrowed(tab)
  graze_at_once(tab)
  expect text_of(tab, "#score, h3, #tufts")
    == "Lawn mown (best 77%) 77% | Gold rosette! | 1,510 eaten + 442 standing = 1,952 tufts"
  expect tab.count(css(".verdict .ribbon, nav .ribbon")) == 2

  tab.click("Try again")
  tab.click("Undo")
  graze_at_once(tab)
  expect text_of(tab, "#score") == "Lawn mown (best 77%) 80%"
  expect_would_win(tab, "gold")
}

test "a link's plan sets no best score, and on a later visit Undo and Redo know whose each is" {
  set_time_limit(120s)
  tab = open_garden(address: "/#cottage:2200-500-500")
  graze_at_once(tab)
  expect text_of(tab, "#score, #tufts") == "Lawn mown 7% | 155 eaten + 1,797 standing = 1,952 tufts"
  expect_would_win(tab, "no rosette")
  expect_no_best(tab)

  tab.click("Try again")
  tab.reload()
  tab.click("Undo")
  expect text_of(tab, "#rope-length") == "4.0 m" and not is_borrowed(tab)
  tab.click("Redo")
  expect text_of(tab, "#rope-length") == "2.2 m" and is_borrowed(tab)
}

test "a borrowed plan that loses tulips gets the usual verdict" {
  set_time_limit(120s)
  tab = open_garden(address: "/#cottage:12000-2000-4000-5750-3250-7750-3250")
  graze_at_once(tab)
  expect text_of(tab, "#score, .losses li") == "Lawn mown 100% | Red Emperor 14 of 19"
  expect text_of(tab, ".verdict")
    == "Oh no, the tulips! There's no rosette unless she leaves every one standing."
  expect_no_best(tab)
  expect not tab.is_visible("Next garden")
}

test "a link to the player's own plan leaves it theirs" {
  set_time_limit(120s)
  first = open_garden()
  first.click(peek)
  click_at(first, 1750, 7750)
  second = open_garden(address: link_from(first))
  expect not is_borrowed(first) and not is_borrowed(second)
  graze_at_once(second)
  expect text_of(second, "#score, h3") == "Lawn mown (best 77%) 77% | Gold rosette!"
}

test "a borrowed plan wins nothing, though another tab takes it over while she's loose" {
  set_time_limit(120s)
  (first, second) = (open_garden(), open_garden())
  first.click(peek)
  first.click("Let her graze")
  click_at(second, 1750, 7750)
  first.click("Skip to the end")
  expect text_of(first, "#score") == "Lawn mown 80%"
  expect_would_win(first, "gold")
  expect_no_best(first)
  first.click("Try again")
  expect shows_stake(first, 1750, 7750) and not is_borrowed(first)
}

test "the player's own plan counts, though another tab borrows one while she's loose" {
  set_time_limit(120s)
  (first, second) = (open_garden(), open_garden())
  first.type("Rope", "3000")
  first.click("Let her graze")
  second.click(peek)
  first.click("Skip to the end")
  expect text_of(first, "#score, h3") == "Lawn mown (best 34%) 34% | Still rather shaggy"
  first.click("Try again")
  expect is_borrowed(first)
}

test "a friend's plan is still borrowed in a copy whose layout is changed to suit it" {
  set_time_limit(120s)
  tab = open_page(address: "{yard_link}:4400-2000-4000")
  graze_at_once(tab)
  expect text_of(tab, "#score b, #tufts, .losses li")
    == "52% | 959 eaten + 878 standing = 1,837 tufts | Red Emperor 2 of 19"
  expect text_of(tab, ".verdict")
    == "Oh no, the tulips! There's no rosette unless she leaves every one standing."

  for button in ["Try again", "Copy to My Garden", "Lay out"] { tab.click(button) }
  click_at(tab, 5000, 4000)
  for button in ["Narrower bed", "Narrower bed", "Done"] { tab.click(button) }
  graze_at_once(tab)
  expect text_of(tab, "#score b, h3, .unscored, #tufts")
    == "51% | Ready to send | {no_score} | 965 eaten + 894 standing = 1,859 tufts"
  expect_no_best(tab)
}
