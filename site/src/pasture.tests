// The counts of tufts and tulips here were worked out by a separate program.
import test_tabs { becomes_true, css, wait }
import ./hands { click_at, color_of, graze_at_once, looks_mown, open_garden, shows_stake, text_of }

with test_tabs

test "the forecast warns of tulips just when the rope is long enough" {
  tab = open_garden()
  expect text_of(tab, "#score, #danger") == "Lawn in reach 56% | She can reach 3 tulips!"
  expect text_of(tab, ".targets li") == "Bronze 62% | Silver 70% | Gold 77%"
  expect text_of(tab, "#nearest") == "The nearest takes 3.9 m of rope."
  tab.click("Shorter rope")
  expect text_of(tab, "#danger") == "She can reach 3 tulips!"
  tab.click("Shorter rope")
  expect text_of(tab, "#danger") == "The tulips are safe."
}

test "she grazes bit by bit, and leaves a mown lawn and a list of the flowers lost" {
  set_time_limit(120s)
  tab = open_garden()
  tab.click("Let her graze")
  expect text_of(tab, "#tufts") == "0 eaten + 1,952 standing = 1,952 tufts"
  wait(3s)
  counts =
    text_of(tab, "#tufts b").replace(",", "").split('|').list().filter_map(it => it.trim().to_int())
  expect 0 < counts[0] < 1000 and counts[0] + counts[1] == 1952
  expect looks_mown(tab, 5600, 3900)

  expect becomes_true(20s, () => tab.is_visible("Try again"))
  expect text_of(tab, "#score, h3") == "Lawn mown 56% | Oh no, the tulips!"
  expect text_of(tab, "#tufts") == "1,100 eaten + 852 standing = 1,952 tufts"
  expect text_of(tab, "#lost, .losses li") == "Flowers lost 3 | Red Emperor 3 of 19"
  expect looks_mown(tab, 5000, 4000) and not looks_mown(tab, 7000, 5000)
}

test "the plan is fixed while she's loose, and the lawn grows back for another try" {
  tab = open_garden()
  tab.type("Rope", "3000")
  tab.click("Let her graze")
  click_at(tab, 8000, 7000)
  tab.click("Skip to the end")
  expect text_of(tab, ".verdict") == "Still rather shaggy Another 28% would win bronze."
  expect text_of(tab, "#lost, .losses li") == "Flowers lost None"

  tab.click("Try again")
  expect shows_stake(tab, 2750, 4000) and not looks_mown(tab, 2000, 4000)
  expect text_of(tab, "#score") == "Lawn in reach (best 34%) 34%"
}

test "a double click doesn't skip the show" {
  tab = open_garden()
  tab.double_click("Let her graze")
  expect tab.is_visible("Skip to the end")
}

test "someone who prefers less motion goes straight to the verdict" {
  tab = open_garden()
  tab.set_reduced_motion(true)
  tab.click("Let her graze")
  expect text_of(tab, "#score") == "Lawn mown 56%"
}

test "a goat that's penned in a corner eats only that, however long her rope" {
  tab = open_garden(address: "/#cottage:12000-250-250-1000-0-0-1000")
  expect text_of(tab, "#danger, #nearest")
    == "The tulips are safe. | There's no way to them at all."
  graze_at_once(tab)

  // The rows in that corner have 5, 3, 3, 1 and 1 tufts.
  expect text_of(tab, "#tufts") == "13 eaten + 1,939 standing = 1,952 tufts"
}

test "the tulips right under a fence are spared, in the forecast and in the report" {
  tab = open_garden(address: "/#cottage:12000-2000-4000-5750-3250-7750-3250")

  // The fence stands on the bed's middle row, which has five.
  expect text_of(tab, "#danger") == "She can reach 14 tulips!"
  graze_at_once(tab)
  expect text_of(tab, "#score, h3") == "Lawn mown 100% | Oh no, the tulips!"
  expect text_of(tab, "#lost, .losses li") == "Flowers lost 14 | Red Emperor 14 of 19"
}

test "the picture follows the goat, and loses just the tulips that she eats" {
  tab = open_garden()

  // These are the middle of her rope, and the cups of a tulip in reach and of one that isn't.
  spots = [(3500, 4100), (6110, 2930), (7390, 2960)]
  expect spots.map(((x, y)) => color_of(tab, "#scene", x, y).a == 255) == [true, true, true]
  tab.click("Let her graze")
  wait(2s)
  expect becomes_true(8s, () => {
    spots.map(((x, y)) => color_of(tab, "#scene", x, y).a == 255) == [false, false, true]
  })
}

test "the bar and its marks are drawn to scale" {
  tab = open_garden()
  track = tab.bounding_box(css(".track"))
  expect (tab.bounding_box(css(".filled")).width / track.width).is_near(0.56, 0.004)
  marks = tab.bounding_boxes(css(".track i")).map(mark => mark.x + mark.width / 2.0 - track.x)
  expect marks.map(x => (100.0 * x / track.width).round()) == [62.0, 70.0, 77.0]
}
