// When a plan is borrowed, and when it's the player's own.
import test_tabs { BrowserTab, css, open_blank_tab }
import ./hands { click_at, drag, is_borrowed, open_garden, point, start_drag, text_of }

with test_tabs

// Its stake is at (2000, 7750), and fences run from (6000, 4000) to (8000, 4000) and (6000, 2000).
fn open_gardeners_plan() -> BrowserTab {
  tab = open_garden()
  tab.click("Show the gardener's plan")
  tab
}

test "moving the stake, or moving, swinging or removing a fence, makes a plan the player's own" {
  set_time_limit(120s)
  tab = open_gardeners_plan()
  drags = [((2000, 7750), (1000, 7000)), ((7000, 4000), (7000, 5000)), ((8000, 4000), (7500, 5000))]
  for (from, to) in drags {
    expect is_borrowed(tab)
    drag(tab, from, to)
    expect not is_borrowed(tab)
    tab.click("Undo")
  }

  tab.click("Remove last")
  expect not is_borrowed(tab)
}

test "so does drawing a fence, or moving the stake and then moving it back" {
  set_time_limit(120s)
  tab = open_garden(address: "/#cottage:2200-500-500")
  drag(tab, (1000, 7000), (3000, 7000))
  expect not is_borrowed(tab)
  tab.click("Undo")
  expect is_borrowed(tab)
  click_at(tab, 1000, 7000)
  click_at(tab, 500, 500)
  expect not is_borrowed(tab) and tab.name_of(css(".board")).ends_with("(0.50, 0.50).")
}

test "an edit that's refused, cancelled or ends where it began leaves it borrowed" {
  set_time_limit(120s)
  tab = open_gardeners_plan()
  click_at(tab, 6750, 3250)
  drag(tab, (1000, 1000), (2000, 1000))

  start_drag(tab, (2000, 7750), (1000, 7000))
  tab.press("escape")
  tab.pointer_up()

  for (x, y) in [(2000, 7750), (7000, 4000), (8000, 4000)] {
    start_drag(tab, (x, y), (x - 500, y + 250))
    point(tab, x, y)
    tab.pointer_up()
  }

  expect is_borrowed(tab)
  tab.click("Undo")
  expect not is_borrowed(tab) and tab.is_disabled("Undo")
}

test "starting over gives a plan of one's own, even from a borrowed copy of the opening plan" {
  set_time_limit(120s)
  tab = open_garden(address: "/#cottage:4100-2750-4000-3500-2750-4250-4500")
  tab.click("Shorter rope")
  expect is_borrowed(tab) and text_of(tab, "#rope-length") == "4.0 m"
  tab.click("Start this garden over")
  expect not is_borrowed(tab)
  tab.click("Undo")
  expect is_borrowed(tab)
}

test "saved plans and steps from before there was borrowing are the player's own" {
  set_time_limit(120s)
  gardeners = "7800-2000-7750-6000-4000-8000-4000-6000-4000-6000-2000"
  tab = open_blank_tab()
  tab.store(
    :local,
    "drafts",
    `{"cottage":{"earlier":["1100-500-500"],"current":"`
      + gardeners
      + `","later":["2200-500-500"]}}`,
  )
  tab.visit("/")

  // This is the plan that's there already, so it costs neither its ownership nor the step to redo.
  tab.click("Show the gardener's plan")
  for (button, rope) in [("Redo", "2.2 m"), ("Undo", "7.8 m"), ("Undo", "1.1 m")] {
    tab.click(button)
    expect text_of(tab, "#rope-length") == rope and not is_borrowed(tab)
  }
}

test "a link is compared with the garden's latest plan, and not with the one that she's grazing" {
  set_time_limit(120s)
  (first, second) = (open_garden(address: "/#cottage:2200-500-500"), open_garden())
  first.click("Let her graze")
  click_at(second, 1000, 7000)
  (link, is_lent) = each(("2200-1000-7000", false), ("2200-500-500", true))
  first.visit("/#cottage:{link}")
  for tab in [first, second] { expect is_borrowed(tab) == is_lent }
}

test "Undo is promised only when the plan that arrives isn't the one that's there" {
  set_time_limit(120s)
  tab = open_gardeners_plan()
  expect text_of(tab, ".hint") == "This is the gardener's plan. Undo brings yours back."
  tab.click("Show the gardener's plan")
  expect text_of(tab, ".hint") == "You already have this plan."
  tab.visit("/#cottage:2200-500-500")
  expect text_of(tab, ".hint") == "This plan came from a link. Undo brings yours back."
  tab.visit("/#cottage:2200-500-500")
  expect text_of(tab, ".hint") == "You already have this plan."
}
