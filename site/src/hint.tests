import random
import test_tabs { BoundingBox, BrowserTab, css, wait }
import ./hands { click_at, drag, open_garden, open_page, point, shows_stake, start_drag, text_of }

with test_tabs

test "the hint says what a drag would do where the pointer is" {
  set_time_limit(120s)
  tab = open_page()
  cases: List<(Int, Int, Text)> = [
    (2750, 4000, "Drag the stake to move it."),
    (4250, 4500, "Drag this post to swing the fence. To join it, draw another fence toward it."),
    (3875, 3625, "Drag this fence to move it, or click to select it."),
  ]
  for (x, y, hint) in cases {
    point(tab, x, y)
    expect text_of(tab, ".hint") == hint
  }

  click_at(tab, 3875, 3625)
  point(tab, 1000, 7000)
  expect text_of(tab, ".hint") == "Remove the selected fence, or click the grass to leave it."
  tab.press("escape")
  start_drag(tab, (1000, 7000), (2000, 7000))
  expect text_of(tab, ".hint") == "A fence can be up to 2 m long."
}

fn box_round(tab: BrowserTab, words: Str) -> BoundingBox {
  tab.bounding_box(css("[role=status], [role=alert]", showing: words))
}

test "the message about the gardener's plan leaves the stake in sight" {
  set_time_limit(120s)
  tab = open_garden()
  tab.resize(each(1280, 390), 800)
  tab.click("The Walled Garden")
  tab.click("Show the gardener's plan")
  message = box_round(tab, "This is the gardener's plan. Undo brings yours back.")
  expect shows_stake(tab, 500, 250)
  expect tab.bounding_boxes(css(".board, nav, aside")).filter(box => box.overlaps(message)) == []
  expect 0.0 <= message.y and message.y + message.height <= 800.0
}

table Cause    | says: Str {
  peek         | "This is the gardener's plan. Undo brings yours back."
  link         | "This plan came from a link. Undo brings yours back."
  chewed_link  | "The goat seems to have chewed that link."
  copied_link  | "Copied a link to this plan."
  refused_edit | "You've used all of your fences. Move one, or remove one first."
  full_storage | "Your changes couldn't be saved on this device."
}

// The garden has no fences left before any of these, and after it.
fn Cause.bring_about(self, tab: BrowserTab) {
  match self {
    :peek => tab.click("Show the gardener's plan")
    :link => tab.visit("/#cottage:2200-500-500-0-1000-1000-1000-1000-0-1000-1000")
    :chewed_link => tab.visit("/#cottage:2200")
    :copied_link => tab.click("Copy a link to this plan")
    :refused_edit => drag(tab, (8000, 7000), (9000, 7000))
    :full_storage => {
      tab.set_storage_full(true)
      tab.click("Shorter rope")
    }
  }
}

const in_use = ".board, nav, nav button, aside, aside button, aside input"

// A click may scroll its button into sight, so these are measured from the top of the page.
fn layout(tab: BrowserTab) -> List<BoundingBox> {
  top = tab.bounding_box(css("html")).y
  tab.bounding_boxes(css(in_use)).map(box => BoundingBox { ..box, y: box.y - top })
}

fn expect_in_the_clear(tab: BrowserTab, message: Str, width: Int) {
  box = box_round(tab, message)
  expect tab.bounding_boxes(css(in_use)).filter(control => control.overlaps(box)) == []
  expect 0.0 <= box.x and box.x + box.width <= F64(width)
  expect 0.0 <= box.y and box.y + box.height <= 800.0
}

test "messages in any order can be read, cover nothing, and move nothing as they come and go" {
  set_time_limit(240s)
  width = each(1280, 390)
  var rng = random.new(u64(each(0..3))), causes = Cause.all
  rng.shuffle(edit causes)
  tab = open_garden()
  tab.resize(width, 800)
  tab.set_frame_rate(1)
  drag(tab, (1000, 7000), (3000, 7000))
  before = layout(tab)

  for cause in causes {
    cause.bring_about(tab)
    expect tab.is_visible(cause.says)
    for showing in Cause.all.filter(other => tab.is_visible(other.says)) {
      expect_in_the_clear(tab, showing.says, width)
    }

    expect layout(tab) == before
  }

  tab.set_storage_full(false)
  tab.click("Shorter rope")
  wait(6s)
  expect Cause.all.filter(cause => tab.is_visible(cause.says)) == []
  expect layout(tab) == before
}

test "a message stays for five seconds, and a newer one gets its own five" {
  tab = open_garden()
  tab.set_frame_rate(1)
  Cause.peek.bring_about(tab)
  wait(3s)
  Cause.copied_link.bring_about(tab)
  wait(4s)
  expect text_of(tab, ".hint") == Cause.copied_link.says
  wait(2s)
  expect text_of(tab, ".hint") == "Drag the stake, a fence or a post to move it."
}

test "a message is shown while she's loose too" {
  tab = open_garden()
  tab.click("Let her graze")
  Cause.copied_link.bring_about(tab)
  expect_in_the_clear(tab, Cause.copied_link.says, 1280)
}

test "a message can be read in a window that's too short to show the hint" {
  set_time_limit(120s)
  tab = open_garden()
  tab.resize(each(667, 844), 375)
  for cause in [Cause.link, :copied_link] {
    cause.bring_about(tab)
    message = box_round(tab, cause.says)
    expect 0.0 <= message.y and message.y + message.height <= 375.0
  }
}
