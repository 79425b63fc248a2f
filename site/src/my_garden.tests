// Playing in My Garden.
import test_tabs { css, open_blank_tab }
import ./hands { click_at, graze_at_once, open_my_garden, shows_stake, text_of }

with test_tabs

test "the ninth garden has a best score, but no rosettes and no gardener's plan" {
  set_time_limit(120s)
  tab = open_my_garden()
  expect tab.count(css("nav button")) == 9 and text_of(tab, "h2") == "My Garden"
  expect shows_stake(tab, 2000, 4000) and tab.is_disabled("Show the gardener's plan")
  expect text_of(tab, "#rope-length, #fences-left") == "2.0 m | 2 of 2"
  graze_at_once(tab)
  expect text_of(tab, "#score, h3, #tufts")
    == "Lawn mown (best 16%) 16% | Ready to send | 315 eaten + 1,635 standing = 1,950 tufts"
  expect tab.count(css(".ribbon")) == 0 and not tab.is_visible("Next garden")
}

test "a plan is ready to send just if it mows 10% and spares every tulip" {
  set_time_limit(120s)
  tab = open_my_garden()
  cases: List<(Text, Text)> = [
    ("1500", "8% | Still rather shaggy | Another 2% would make it fit to send."),
    ("1600", "10% | Ready to send | Copy a link, and see whether a friend can match it."),
    (
      "2400",
      "22% | Oh no, the tulips! | It can't be sent unless she leaves every one standing. | Red Emperor 1 of 19",
    ),
  ]
  for (rope, verdict) in cases {
    tab.type("Rope", rope)
    graze_at_once(tab)
    expect text_of(tab, "#score b, h3, .verdict p, .losses li") == verdict
    tab.click("Try again")
  }

  expect text_of(tab, "#score small") == "(best 10%)"
}

test "Show Day's gold doesn't lead on to My Garden" {
  set_time_limit(120s)
  tab = open_my_garden()
  tab.click("Show Day")
  tab.click("Show the gardener's plan")
  graze_at_once(tab)
  expect tab.has_text(css(".verdict"), "It would win gold.") and not tab.is_visible("Next garden")
}

test "a saved step has its layout, and a damaged one shows the first layout" {
  set_time_limit(120s)
  tab = open_blank_tab()
  tab.store(:local, "garden", `"mine"`)
  tab.store(
    :local,
    "drafts",
    `{"mine":{"earlier":["5,ballerina-2000-4000-800:1100-500-500"],"current":"?","later":[]}}`,
  )
  tab.visit("/")
  expect text_of(tab, "h2, #rope-length, #fences-left") == "My Garden | 2.0 m | 2 of 2"
  tab.click("Undo")
  click_at(tab, 5000, 4000)
  tab.reload()
  expect text_of(tab, "#rope-length, #fences-left") == "1.1 m | 5 of 5"
    and shows_stake(tab, 5000, 4000)

  // Starting over leaves the layout, whose bed is where the stake would be.
  tab.click("Start this garden over")
  expect text_of(tab, "#rope-length, #fences-left") == "2.0 m | 5 of 5"
    and shows_stake(tab, 1500, 3250)
}
