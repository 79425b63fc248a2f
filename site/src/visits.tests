// Random visits in two tabs, compared with a list of every plan that each garden has had, and
// whose it was.
import random { Rng }
import test_tabs { BrowserTab, css }
import ./hands {
  click_at, expect_best, go_to_garden, graze_at_once, is_borrowed, link_from, open_garden,
  percent_on, step_rope, text_of,
}
import ./rules/levels { Level }
import ./samples { peek }
import ./trail { Trail, Trail, Trail, Trail, Trail, Trail }

with test_tabs

type Step { plan: Text, is_borrowed: Bool = false }
type Model { trail: Trail<Step>, best: Int? = none }
type Edit = link | same_link | peek | start_over | lengthen | move_stake
type Move = change(Edit) | graze | undo | redo | change_garden | reload

const gardens = [levels.all[0], levels.all[1]]

fn plan_on(tab: BrowserTab) -> Text {
  "{text_of(tab, "#rope-length")}. {tab.name_of(css(".board"))}"
}

fn step_on(tab: BrowserTab) -> Step { Step { plan: plan_on(tab), is_borrowed: is_borrowed(tab) } }

fn garden_on(tab: BrowserTab) -> Int {
  title = text_of(tab, "h2")
  gardens.find_where(garden => garden.title == title) else panic("it's in another garden")
}

fn Model.add(edit self, plan: Str, made_by: Edit) {
  before = @trail.current()
  @trail.add(Step {
    plan,
    is_borrowed: match made_by {
      :start_over => false
      _ if plan == before.plan => before.is_borrowed
      :link | :same_link | :peek => true
      :lengthen => before.is_borrowed
      :move_stake => false
    },
  })
}

fn Model.graze(edit self, tab: BrowserTab) {
  graze_at_once(tab)
  percent = percent_on(tab)
  if not @trail.current().is_borrowed and text_of(tab, "#lost b") == "None" {
    @best = max(percent, @best else 0)
  }

  tab.click("Try again")
}

fn Model.expect_on(self, tab: BrowserTab) {
  expect step_on(tab) == @trail.current()
  expect_best(tab, @best)
  @trail.expect_buttons_on(tab)
}

// Every move comes up twice, in any order.
fn shuffled_moves(edit rng: Rng) -> List<Move> {
  once = Edit.all.map(it => Move.change(it)) + [:graze, :undo, :redo, :change_garden, :reload]
  var moves = once.flat_map(move => [move, move])
  rng.shuffle(edit moves)
  moves
}

fn make_edit(tab: BrowserTab, change: Edit, garden: Level, edit rng: Rng) {
  match change {
    :link => tab.visit("/#{garden.id()}:{500 + 100 * rng.below(100)}-500-500")
    :same_link => tab.visit(link_from(tab))
    :move_stake => click_at(tab, 500 + 1000 * rng.below(4), 5000)
    :peek => tab.click("Show the gardener's plan")
    :start_over => tab.click("Start this garden over")
    :lengthen => step_rope(tab, "]")
  }
}

test "both tabs show a garden's latest plan, only one's own scores, and Undo leads back to each" {
  set_time_limit(240s)
  var rng = random.new(u64(each(0..3))), models = List<Model>()
  tabs = [open_garden(), open_garden()]
  for i in 0..gardens.size {
    go_to_garden(tabs[0], i + 1)
    models.push(Model { trail: Trail { steps: [Step { plan: plan_on(tabs[0]) }] } })
  }

  for move in shuffled_moves(edit rng) {
    tab = tabs[rng.below(tabs.size)]
    tab.set_frame_rate(1)
    here = garden_on(tab)
    edit model = models[here]
    match move {
      :change_garden => go_to_garden(tab, if here == 0 { 2 } else { 1 })
      :reload => tab.reload()
      :graze => model.graze(tab)
      :undo => model.trail.undo(tab)
      :redo => model.trail.redo(tab)
      :change(change) => {
        make_edit(tab, change, gardens[here], edit rng)
        model.add(plan_on(tab), change)
      }
    }

    for either in tabs { models[garden_on(either)].expect_on(either) }
  }

  for i, model in models {
    go_to_garden(tabs[0], i + 1)
    for step in reverse model.trail.steps[..=model.trail.at] {
      expect step_on(tabs[0]) == step
      tabs[0].press("ctrl+z")
    }
  }
}
