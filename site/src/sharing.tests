import test_tabs
import ./hands { drag, link_from, open_garden, shows_post, text_of }

with test_tabs

test "a link carries the garden and the plan to another browser" {
  tab = open_garden()
  tab.click("The Avenue")
  drag(tab, (1000, 7000), (3000, 7000))
  friend = test_tabs.open_tab(link_from(tab), browser: "friend")
  expect text_of(friend, "h2") == "The Avenue" and shows_post(friend, 3000, 7000)
}

test "a link's plan can be undone, and doesn't come back with a reload" {
  tab = open_garden()
  tab.type("Rope", "1100")
  tab.visit("/#cottage:2200-500-500")
  expect text_of(tab, "#rope-length") == "2.2 m"
  tab.click("Undo")
  tab.reload()
  expect text_of(tab, "#rope-length") == "1.1 m"
}

test "a damaged link is explained, and changes nothing" {
  tab = open_garden(
    address: each(
      "/#cottage:2200-500",
      "/#moon:2200-500-500",
      "/#shed",
      "/#shed:2200-500-500-0-0-250-1",
    )
  )
  expect tab.is_visible("The goat seems to have chewed that link.")
  expect text_of(tab, "h2, #rope-length") == "The Cottage Lawn | 4.0 m"
}
