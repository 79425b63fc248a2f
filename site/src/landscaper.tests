// Laying out My Garden.
import test_tabs { BrowserTab, css, wait }
import ./hands {
  add, click_at, color_of, contents, drag, drag_finger, graze_at_once, is_shaded, open_my_garden,
  point, start_drag, text_of,
}
import ./samples { one_bed, usual_hint, yard_link }

with test_tabs

fn start_laying_out() -> BrowserTab {
  tab = open_my_garden()
  tab.set_frame_rate(1)
  tab.click("Lay out")
  tab
}

test "beds, walls and a shed are added, and are planted and grazed round" {
  set_time_limit(120s)
  tab = start_laying_out()
  add(tab, "bed", (8500, 6500), (8500, 6500))
  tab.type("Variety", "White Dream")
  add(tab, "wall", (3500, 2000), (3500, 6000))
  add(tab, "shed", (7000, 1000), (9000, 2500))
  tab.click("Done")
  expect contents(tab)
    == one_bed
      + " A White Dream bed of radius 0.5 m is at (8.50, 6.50)."
      + " A wall runs from (3.50, 2.00) to (3.50, 6.00)."
      + " The shed runs from (7.00, 1.00) to (9.00, 2.50)."

  tab.type("Rope", "4400")
  graze_at_once(tab)
  expect text_of(tab, "#score, .losses li") == "Lawn mown 52% | Red Emperor 2 of 19"
  tab.click("Try again")
  tab.type("Rope", "4200")
  graze_at_once(tab)
  expect text_of(tab, "#score, h3, #tufts")
    == "Lawn mown (best 49%) 49% | Ready to send | 903 eaten + 934 standing = 1,837 tufts"
}

fn is_chosen(tab: BrowserTab, tool: Str) -> Bool {
  tab.attribute("Add a {tool}", "aria-pressed") == "true"
}

test "a tool stays chosen until it adds something, is pressed again, or Escape is" {
  set_time_limit(120s)
  tab = start_laying_out()
  add(tab, "wall", (1000, 1000), (1000, 1000))
  expect text_of(tab, ".hint") == "Drag a little farther to make a wall."
  expect is_chosen(tab, "wall") and tab.is_disabled("Undo")
  drag(tab, (1000, 1000), (3000, 1000))
  with_wall = one_bed + " A wall runs from (1.00, 1.00) to (3.00, 1.00)."
  expect contents(tab) == with_wall and not is_chosen(tab, "wall")

  tab.click("Add a shed")
  expect text_of(tab, ".hint") == "Drag from one corner of the shed to the opposite one."
  tab.click("Add a shed")
  expect not is_chosen(tab, "shed")

  tab.click("Add a bed")
  expect text_of(tab, ".hint") == "Click where the bed should go."
  tab.press("escape")
  click_at(tab, 8000, 6000)
  expect contents(tab) == with_wall
  tab.click("Undo")
  expect contents(tab) == one_bed and tab.is_disabled("Undo")
}

test "no selection or objection passes between planning and laying out, but Undo does" {
  set_time_limit(120s)
  tab = open_my_garden()
  drag(tab, (7000, 6000), (9000, 6000))
  click_at(tab, 8000, 6000)
  expect tab.is_visible("Remove selected")
  tab.click("Lay out")
  for key in ["backspace", "]"] { tab.press(key) }
  add(tab, "shed", (7500, 5000), (9500, 7000))
  expect text_of(tab, ".hint") == "The shed can't stand on one of your fences."

  tab.click("Done")
  expect text_of(tab, ".hint, #rope-length, #fences-left") == "{usual_hint} | 2.0 m | 1 of 2"
  expect tab.is_visible("Remove last")
  click_at(tab, 5000, 4000)
  expect text_of(tab, ".hint") == "The stake has to go in the grass."
  tab.click("Lay out")
  expect text_of(tab, ".hint")
    == "Drag a bed, a wall or the shed to move it, or click it to change or remove it."
  tab.click("Undo")
  expect contents(tab) == one_bed and tab.is_visible("Done")
}

test "another allowance has its own best score, and Undo brings the first back after a reload" {
  set_time_limit(120s)
  tab = open_my_garden()
  graze_at_once(tab)
  for button in ["Try again", "Lay out", "More fences"] { tab.click(button) }
  expect text_of(tab, "#score, #allowance") == "Lawn in reach 16% | 3"
  tab.reload()
  expect text_of(tab, "#score, #fences-left") == "Lawn in reach 16% | 3 of 3"
  tab.click("Undo")
  expect text_of(tab, "#score, #fences-left") == "Lawn in reach (best 16%) 16% | 2 of 2"
}

test "a best score is out of sight while a drag shows another layout" {
  set_time_limit(120s)
  tab = open_my_garden()
  graze_at_once(tab)
  for button in ["Try again", "Lay out"] { tab.click(button) }
  start_drag(tab, (5000, 4000), (6000, 4000))
  expect text_of(tab, "#score small") == ""
  point(tab, 5000, 4000)
  expect text_of(tab, "#score small") == "(best 16%)"
}

test "what's held is what's selected, so Delete can't remove something else" {
  set_time_limit(120s)
  tab = start_laying_out()
  add(tab, "wall", (1000, 1000), (3000, 1000))
  click_at(tab, 5000, 4000)
  start_drag(tab, (2000, 1000), (2000, 2000))
  tab.press("delete")
  tab.pointer_up()
  expect contents(tab) == one_bed
}

fn expect_refused(tab: BrowserTab, reason: Str) {
  expect text_of(tab, ".hint .objection") == reason
  expect contents(tab) == one_bed and tab.is_disabled("Undo")
}

test "an edit that breaks a limit is refused with the reason, and adds no step" {
  set_time_limit(120s)
  tab = start_laying_out()
  click_at(tab, 5000, 4000)
  tab.click("Remove")
  expect_refused(tab, "A garden has one to six beds.")

  start_drag(tab, (5000, 4000), (4000, 4000))
  point(tab, 2000, 4000)
  tab.pointer_up()
  expect_refused(tab, "The stake is in the way, and has to stay in the grass.")

  tab.click("Add a wall")
  start_drag(tab, (4250, 2000), (4250, 3000))
  point(tab, 4250, 6000)
  tab.pointer_up()
  expect_refused(tab, "A bed and a wall can't overlap.")
}

test "the allowance can't go below the fences that are drawn" {
  set_time_limit(120s)
  tab = open_my_garden()
  drag(tab, (1000, 7000), (3000, 7000))
  for button in ["Lay out", "Fewer fences", "Fewer fences"] { tab.click(button) }
  expect text_of(tab, ".hint, #allowance")
    == "Your plan has more fences than that. Remove one first. | 1"
  tab.click("Undo")
  expect text_of(tab, "#allowance") == "2"
}

test "a bed may be widened until it touches another, or the hedge" {
  set_time_limit(120s)
  tab = start_laying_out()
  add(tab, "bed", (6500, 4000), (6500, 4000))
  for _ in 0..3 { tab.click("Wider bed") }
  expect text_of(tab, ".hint, #radius") == "A bed can't overlap another bed. | 0.7 m"
  add(tab, "bed", (500, 500), (500, 500))
  tab.click("Wider bed")
  expect text_of(tab, ".hint, #radius") == "A bed can't overlap the hedge. | 0.5 m"
  for _ in 0..4 { tab.click("Undo") }
  expect contents(tab) == one_bed and tab.is_disabled("Undo")
}

test "a wall is drawn, swung, moved and removed by keys alone" {
  set_time_limit(120s)
  tab = start_laying_out()
  tab.press_in("Add a wall", "enter")
  cases: List<(Text, Text)> = [
    ("shift+up enter shift+up enter", " A wall runs from (2.00, 2.00) to (2.00, 3.00)."),
    ("enter shift+left shift+down enter", " A wall runs from (1.00, 3.00) to (2.00, 3.00)."),
    ("right right enter up enter", " A wall runs from (1.00, 2.75) to (2.00, 2.75)."),
    ("enter up escape", " A wall runs from (1.00, 2.75) to (2.00, 2.75)."),
    ("down enter enter delete", ""),
  ]
  for (keys, wall) in cases {
    for key in keys.split(' ') { tab.press(key) }
    expect contents(tab) == one_bed + wall
  }
}

const soil = (95, 63, 41)
const yellow = (255, 217, 59)
const red = (255, 75, 62)

fn rgb_at(tab: BrowserTab, layer: Str, x: Int, y: Int) -> (Int, Int, Int) {
  wait(1s)
  color = color_of(tab, layer, x, y)
  (color.r, color.g, color.b)
}

test "the picture follows a drag, and shows in red where a thing can't go" {
  set_time_limit(120s)
  tab = start_laying_out()
  start_drag(tab, (5000, 4000), (7000, 6000))
  expect rgb_at(tab, "#ground", 7000, 6000) == soil and rgb_at(tab, "#ground", 5000, 4000) != soil
  expect rgb_at(tab, "#scene", 7000, 6800) == yellow
  point(tab, 2000, 4000)
  expect rgb_at(tab, "#ground", 5000, 4000) == soil and rgb_at(tab, "#scene", 2000, 4800) == red
  tab.pointer_up()
  expect rgb_at(tab, "#scene", 5000, 4800) == yellow

  expect is_shaded(tab, 2000, 5500)
  add(tab, "wall", (0, 5000), (4000, 5000))
  expect not is_shaded(tab, 2000, 5500)
  tab.click("Done")
  expect rgb_at(tab, "#scene", 1000, 5000) != yellow
    and color_of(tab, "#scene", 1000, 5000).a == 255
}

test "on a phone, a finger lays it out, with the controls on the screen" {
  set_time_limit(120s)
  tab = start_laying_out()
  tab.resize(390, 800)
  tab.tap("Add a shed")
  drag_finger(tab, (7000, 1000), (8000, 2000))
  drag_finger(tab, (7500, 1500), (8500, 1500))
  drag_finger(tab, (9000, 2000), (10_000, 3000))
  drag_finger(tab, (5000, 4000), (5000, 4000))
  tab.tap("Narrower bed")
  expect contents(tab)
    == one_bed.replace("0.8", "0.7") + " The shed runs from (8.00, 1.00) to (10.00, 3.00)."
  done = tab.bounding_box("Done")
  expect tab.bounding_box(css("#name")).y >= 0.0 and done.y + done.height <= 800.0
  expect not tab.overflows_horizontally(css("html"))
}

test "she isn't let loose while it's laid out, and leaving the garden ends that" {
  set_time_limit(120s)
  tab = start_laying_out()
  tab.press("g")
  expect tab.is_visible("Done") and not tab.is_visible("Skip to the end")
  tab.click("The Avenue")
  expect tab.is_visible("Let her graze")
    and not tab.is_visible("Lay out")
    and not tab.is_visible("Done")
}

test "a grazing keeps its layout, and scores there, though another tab changes it" {
  set_time_limit(120s)
  (first, second) = (open_my_garden(), open_my_garden())
  for tab in [first, second] { tab.set_frame_rate(1) }
  first.click("Let her graze")
  second.click("Lay out")
  click_at(second, 5000, 4000)
  second.click("Wider bed")
  first.click("Skip to the end")
  expect text_of(first, "#tufts") == "315 eaten + 1,635 standing = 1,950 tufts"
  expect contents(first) == one_bed

  first.click("Try again")
  for tab in [first, second] {
    expect contents(tab) == one_bed.replace("0.8", "0.9") and text_of(tab, "#score small") == ""
  }

  first.click("Undo")
  for tab in [first, second] {
    expect contents(tab) == one_bed and text_of(tab, "#score small") == "(best 16%)"
  }
}

test "another tab's edit ends a drag, which can't then bring the old layout back" {
  set_time_limit(120s)
  tab = start_laying_out()
  start_drag(tab, (5000, 4000), (6000, 4000))
  tab.store(
    :local,
    "drafts",
    `{"mine":{"earlier":[],"current":"2,ballerina-8000-4000-500:2000-2000-4000","later":[]}}`,
  )
  tab.pointer_up()
  expect contents(tab)
    == "The stake is at (2.00, 4.00). A Ballerina bed of radius 0.5 m is at (8.00, 4.00)."
  expect not tab.is_visible("Remove")
}

test "a link that arrives in the middle of a drag ends it, and ends laying out" {
  set_time_limit(120s)
  tab = start_laying_out()
  start_drag(tab, (5000, 4000), (7000, 4000))
  tab.visit(yard_link)
  tab.pointer_up()
  expect text_of(tab, ".hint") == "This garden came from a link. Can you match your friend's plan?"
  expect text_of(tab, "h2, #score, #rope-length") == "A Friend's Garden | Lawn in reach 15% | 2.0 m"
  expect tab.is_visible("Let her graze")
  tab.click("My Garden")
  expect contents(tab) == one_bed and tab.is_disabled("Undo") and tab.is_visible("Lay out")
}

test "random use doesn't break the page while it's laid out" {
  set_time_limit(120s)
  tab = start_laying_out()
  add(tab, "wall", (3500, 2000), (3500, 6000))
  tab.run_random_steps(40)
}
