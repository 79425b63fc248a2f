// The verdict on a plan of the player's own in the gardener's gardens. borrowing.tests has those on
// a borrowed plan, and my_garden.tests has My Garden's.
import test_tabs
import ./hands { click_at, drag, graze_at_once, open_garden, text_of }

with test_tabs

test "a good plan, drawn by hand, wins gold, as in README.md's example" {
  set_time_limit(120s)
  tab = open_garden()
  tab.click("Remove last")
  drag(tab, (6000, 2000), (6000, 4000))
  drag(tab, (8000, 4000), (6000, 4000))
  click_at(tab, 2000, 7750)
  tab.type("Rope", "7800")
  graze_at_once(tab)
  expect text_of(tab, "#score, h3") == "Lawn mown (best 80%) 80% | Gold rosette!"
  expect text_of(tab, "#tufts, #lost")
    == "1,564 eaten + 388 standing = 1,952 tufts | Flowers lost None"
  tab.reload()
  expect text_of(tab, "#score small") == "(best 80%)"
}

test "the verdict gives the rosette that's won, and what the next would take" {
  set_time_limit(120s)
  tab = open_garden()
  tab.click("Show the gardener's plan")

  // Moving the stake and moving it back makes the plan the player's own.
  click_at(tab, 1000, 7000)
  click_at(tab, 2000, 7750)

  // These mow 61.6%, 63.0%, 69.9%, 71.5% and 78.3%, where the targets are 62%, 70% and 77%.
  cases: List<(Text, Text, Text)> = [
    ("6600", "", "Still rather shaggy Another 1% would win bronze."),
    ("6700", ", bronze", "Bronze rosette! Another 7% would win silver."),
    ("7200", ", bronze", "Bronze rosette! Another 1% would win silver."),
    ("7300", ", silver", "Silver rosette! Another 6% would win gold."),
    ("7700", ", gold", "Gold rosette! The gardener is thinking of selling the mower."),
  ]
  for (rope, award, verdict) in cases {
    tab.type("Rope", rope)
    graze_at_once(tab)
    expect text_of(tab, ".verdict") == verdict and tab.is_visible("The Cottage Lawn{award}")
    expect tab.is_visible("Next garden") == not award.is_empty()
    tab.click("Try again")
  }
}
