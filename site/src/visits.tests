// Random visits to the page, compared with a list of every plan that each garden has had.
import random { Rng }
import test_tabs { BrowserTab, css }
import ./hands { open_garden, text_of }
import ./rules/levels { Level }

with test_tabs

type Trail { plans: List<Text>, at: Int = 0 }
type Move = link | peek | start_over | lengthen | undo | redo | change_garden | reload

const gardens = [levels.all[0], levels.all[1]]

fn plan_on(tab: BrowserTab) -> Text {
  "{text_of(tab, "#rope-length")}. {tab.name_of(css(".board"))}"
}

fn Trail.add(edit self, plan: Str) {
  if plan == @plans[@at] { return }
  @plans.truncate(@at + 1)
  @plans.push(plan)
  @at += 1
}

fn Trail.expect_on(self, tab: BrowserTab) {
  expect plan_on(tab) == @plans[@at]
  expect tab.is_enabled("Undo") == (@at > 0)
  expect tab.is_enabled("Redo") == (@at < @plans.size - 1)
}

// Every move comes up twice, in any order.
fn shuffled_moves(edit rng: Rng) -> List<Move> {
  var moves = Move.all.flat_map(move => [move, move])
  rng.shuffle(edit moves)
  moves
}

fn make_edit(tab: BrowserTab, move: Move, garden: Level, edit rng: Rng) {
  match move {
    :link => tab.visit("/#{garden.id}:{500 + 100 * rng.below(100)}-500-500")
    :peek => tab.click("Show the gardener's plan")
    :start_over => tab.click("Start this garden over")

    // Escape ends the run of changes to the rope, so that each is a step. The first press may only
    // close a tooltip.
    else => for key in ["]", "escape", "escape"] { tab.press(key) }
  }
}

test "whatever replaces a plan, and whatever happens next, Undo leads back to it" {
  set_time_limit(240s)
  var rng = random.new(u64(each(0..3))), trails = List<Trail>(), here = 1
  tab = open_garden()
  for garden in gardens {
    tab.click(garden.title)
    trails.push(Trail { plans: [plan_on(tab)] })
  }

  for move in shuffled_moves(edit rng) {
    tab.set_frame_rate(1)
    if move == :change_garden { here = 1 - here }
    edit trail = trails[here]
    match move {
      :change_garden => tab.click(gardens[here].title)
      :reload => tab.reload()
      :undo => {
        tab.press("ctrl+z")
        trail.at = max(trail.at - 1, 0)
      }
      :redo => {
        tab.press("ctrl+shift+z")
        trail.at = min(trail.at + 1, trail.plans.size - 1)
      }
      else => {
        make_edit(tab, move, gardens[here], edit rng)
        trail.add(plan_on(tab))
      }
    }

    trail.expect_on(tab)
  }

  for i, trail in trails {
    tab.click(gardens[i].title)
    for plan in reverse trail.plans[..=trail.at] {
      expect plan_on(tab) == plan
      tab.press("ctrl+z")
    }
  }
}
