// Random visits in two tabs, compared with a list of every plan that each garden has had.
import random { Rng }
import test_tabs { BrowserTab, css }
import ./hands { open_garden, text_of }
import ./rules/levels { Level }

with test_tabs

type Trail { plans: List<Text>, at: Int = 0 }
type Move = link | peek | start_over | lengthen | undo | redo | change_garden | reload

const gardens = [levels.all[0], levels.all[1]]

fn plan_on(tab: BrowserTab) -> Text {
  "{text_of(tab, "#rope-length")}. {tab.name_of(css(".board"))}"
}

fn garden_on(tab: BrowserTab) -> Int {
  title = text_of(tab, "h2")
  gardens.find_where(garden => garden.title == title) else panic("it's in another garden")
}

fn Trail.add(edit self, plan: Str) {
  if plan == @plans[@at] { return }
  @plans.truncate(@at + 1)
  @plans.push(plan)
  @at += 1
}

fn Trail.expect_on(self, tab: BrowserTab) {
  expect plan_on(tab) == @plans[@at]
  expect tab.is_enabled("Undo") == (@at > 0)
  expect tab.is_enabled("Redo") == (@at < @plans.size - 1)
}

// Every move comes up twice, in any order.
fn shuffled_moves(edit rng: Rng) -> List<Move> {
  var moves = Move.all.flat_map(move => [move, move])
  rng.shuffle(edit moves)
  moves
}

fn make_edit(tab: BrowserTab, move: Move, garden: Level, edit rng: Rng) {
  match move {
    :link => tab.visit("/#{garden.id}:{500 + 100 * rng.below(100)}-500-500")
    :peek => tab.click("Show the gardener's plan")
    :start_over => tab.click("Start this garden over")

    // Escape ends the run of changes to the rope, so that each is a step. The first press may only
    // close a tooltip.
    else => for key in ["]", "escape", "escape"] { tab.press(key) }
  }
}

test "both tabs show a garden's latest plan, and Undo leads back to every one before it" {
  set_time_limit(240s)
  var rng = random.new(u64(each(0..3))), trails = List<Trail>()
  tabs = [open_garden(), open_garden()]
  for garden in gardens {
    tabs[0].click(garden.title)
    trails.push(Trail { plans: [plan_on(tabs[0])] })
  }

  for move in shuffled_moves(edit rng) {
    tab = tabs[rng.below(tabs.size)]
    tab.set_frame_rate(1)
    here = garden_on(tab)
    edit trail = trails[here]
    match move {
      :change_garden => tab.click(gardens[1 - here].title)
      :reload => tab.reload()
      :undo => {
        tab.press("ctrl+z")
        trail.at = max(trail.at - 1, 0)
      }
      :redo => {
        tab.press("ctrl+shift+z")
        trail.at = min(trail.at + 1, trail.plans.size - 1)
      }
      else => {
        make_edit(tab, move, gardens[here], edit rng)
        trail.add(plan_on(tab))
      }
    }

    for either in tabs { trails[garden_on(either)].expect_on(either) }
  }

  for i, trail in trails {
    tabs[0].click(gardens[i].title)
    for plan in reverse trail.plans[..=trail.at] {
      expect plan_on(tabs[0]) == plan
      tabs[0].press("ctrl+z")
    }
  }
}
