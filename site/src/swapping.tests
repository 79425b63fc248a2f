// Random visits to My Garden and A Friend's Garden in two tabs, compared with a list of the steps
// that each has had, and of the best score on each layout.
import random
import test_tabs { BrowserTab }
import ./hands {
  expect_best, go_to_friends, go_to_garden, graze_at_once, is_borrowed, open_garden, percent_on,
  step_rope, text_of,
}
import ./trail { Trail, Trail, Trail, Trail, Trail, Trail }

with test_tabs

// These layouts differ only in their allowance. So My Garden often has the same one as the friend's
// garden, and often comes back to one that it has had.
type Step { allowance: Int, rope: Int = 2000, is_borrowed: Bool = false }

type Move =
  | lay_out
  | shorten
  | start_over
  | link
  | reply
  | copy_over
  | graze
  | undo
  | redo
  | change_garden
  | reload

type Model {
  // A garden goes by the allowance that it was sent with, and My Garden by none.
  trails: Map<Int?, Trail<Step>> = Map(),
  bests: Map<(Bool, Int), Int> = Map(),
  sent: Int = 2,
}

fn link_to(allowance: Int) -> Text {
  "/#friend:{allowance},red_emperor-5000-4000-800:2000-2000-4000"
}

fn is_in_mine(tab: BrowserTab) -> Bool { text_of(tab, "h2") == "My Garden" }

fn Model.garden_on(self, tab: BrowserTab) -> Int? {
  if is_in_mine(tab) { none } else { @sent }
}

fn Model.copy_over(edit self, step: Step, tab: BrowserTab) {
  tab.click("Copy to My Garden")
  edit mine = @trails.get(none) else panic("there's no My Garden")
  before = mine.current()
  is_new = (before.allowance, before.rope) != (step.allowance, step.rope)
    or (before.is_borrowed and not step.is_borrowed)
  if is_new { mine.add(step) }
  expect is_in_mine(tab) and tab.is_visible("My Garden already has this.") == not is_new
}

fn Model.make(edit self, move: Move, tab: BrowserTab) {
  if move == :lay_out { tab.click("My Garden") }
  if move == :copy_over { go_to_friends(tab) }
  if move is :link | :reply {
    @sent = 5 - @sent
    tab.visit(link_to(@sent) + (if move == :reply { ":2200-2000-4000" } else { "" }))
  }

  garden = @garden_on(tab)
  edit trail = @trails.get_or_insert(garden, Trail { steps: [] })
  step = trail.current()
  match move {
    :link => {}
    :reply => if step.rope != 2200 { trail.add(Step { ..step, rope: 2200, is_borrowed: true }) }
    :copy_over => @copy_over(step, tab)
    :lay_out => {
      change = if step.allowance == 2 { "More fences" } else { "Fewer fences" }
      for button in ["Lay out", change, "Done"] { tab.click(button) }
      trail.add(Step { ..step, allowance: 5 - step.allowance })
    }
    :shorten => {
      step_rope(tab, "[")
      trail.add(Step { ..step, rope: step.rope - 100 })
    }
    :start_over => {
      tab.click("Start this garden over")
      trail.add(Step { allowance: step.allowance })
    }
    :undo => trail.undo(tab)
    :redo => trail.redo(tab)
    :graze => {
      graze_at_once(tab)
      percent = percent_on(tab)
      layout = (garden is none, step.allowance)
      if not step.is_borrowed { @bests[layout] = max(percent, @bests.get(layout) else 0) }
      tab.click("Try again")
    }
    :change_garden => go_to_garden(tab, if garden is none { 10 } else { 9 })
    :reload => tab.reload()
  }
}

fn Model.expect_on(self, tab: BrowserTab) {
  garden = @garden_on(tab)
  trail = @trails.get(garden) else panic("there's no such garden")
  step = trail.current()
  expect text_of(tab, "#fences-left") == "{step.allowance} of {step.allowance}"
  expect tab.value("Rope") == "{step.rope}" and is_borrowed(tab) == step.is_borrowed
  expect_best(tab, @bests.get((garden is none, step.allowance)))
  trail.expect_buttons_on(tab)
}

test "each layout keeps its own steps and best score in both tabs, and no link changes My Garden" {
  set_time_limit(240s)
  var rng = random.new(u64(each(0..3))), model = Model {}
  for garden in [none, some(2), some(3)] {
    model.trails[garden] = Trail { steps: [Step { allowance: garden else 2 }] }
  }

  tabs = [open_garden(address: link_to(model.sent)), open_garden()]
  tabs[1].click("My Garden")
  var moves = Move.all.flat_map(move => [move, move]) + [:graze, :graze, :lay_out, :copy_over]
  rng.shuffle(edit moves)
  for move in moves {
    tab = tabs[rng.below(tabs.size)]
    tab.set_frame_rate(1)
    model.make(move, tab)
    for either in tabs { model.expect_on(either) }
  }
}
