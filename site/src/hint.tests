import test_tabs { css }
import ./hands { open_garden, shows_stake }

with test_tabs

test "the message about the gardener's plan leaves the stake in sight" {
  tab = open_garden()
  tab.resize(each(1280, 390), 800)
  tab.click("The Walled Garden")
  tab.click("Show the gardener's plan")
  message = tab.bounding_box(css("*", text: "This is the gardener's plan. Undo brings yours back."))
  expect shows_stake(tab, 500, 250)
  expect tab.bounding_boxes(css(".board, nav, aside")).filter(box => box.overlaps(message)) == []
  expect 0.0 <= message.y and message.y + message.height <= 800.0
}
