// The garden that's being played and the plan for it, which the browser keeps for the next visit.
import json { Json }
import storage
import ./rules/copying { copy_into }
import ./rules/history { History }
import ./rules/entry { Entry }
import ./rules/homemade { my_garden }
import ./rules/layout { Layout }
import ./rules/levels { Level, my_id }
import ./rules/links { Link }
import ./rules/plan { Plan }
import ./rules/report { Report }
import ./rules/save_keys { score_key, steps_key }
import ./rules/step { entry_in, layout_in, write_step }

type SavedDrafts = distinct Map<Text, History>
type SavedPlans = distinct Map<Text, Text>
type BestPercents = distinct Map<Text, Int>
SavedDrafts is Json
SavedPlans is Json
BestPercents is Json

// The first is a level's id, and the others go by the keys in save_keys.stet.
live last_visited = storage.slot<Text>("garden", "")
live saved_drafts = storage.slot("drafts", SavedDrafts(Map()))
live best_percents = storage.slot("best", BestPercents(Map()))

// A Friend's Garden is saved as a link to it, and is checked like one when it's read.
live friends_link = storage.slot<Text>("friend", "")

// Earlier versions of the page saved a plan by itself. It's read until its garden is next edited.
live older_plans = storage.slot("plans", SavedPlans(Map()))

pub live my_layout = layout_in(@saved_drafts.value.value.get(my_id)?.current else "")

live friends_levels: List<Level> = if Link.parse(@friends_link.value) is some(link)
    and link.level.kind is :friends(_, _) {
  [link.level]
} else {
  []
}

live saved_levels = levels.all + [my_garden(@my_layout)] + @friends_levels

fn saved_level(id: Str) -> Level {
  @saved_levels.first_where(it => it.id() == id) else levels.all[0]
}

// The level and the entry are the saved ones, unless another tab has changed those and this one
// has yet to catch up.
pub var level = saved_level(@last_visited.value)
pub live row = @saved_levels.map(it => if it.id() == @level.id() { @level } else { it })

pub live history = @saved_drafts.value.value.get(steps_key(@level)) else History(
  @older_plans.value.value.get(@level.id())
    else write_step(Entry { plan: @level.opening_plan }, @level)
)

live saved_entry = entry_in(@history.current, @level)

pub var entry = @saved_entry
pub live plan = @entry.plan
pub live is_borrowed = @entry.is_borrowed
pub live is_behind = @level != saved_level(@level.id()) or @entry != @saved_entry

// This covers Undo and a change of garden, which don't go through `vet`.
tested claim @level.objection_to(@plan) is none

// The most of a lawn that has been mown with no tulip lost, on a plan of the player's own.
pub fn best_in(garden: Level) -> Int? { @best_percents.value.value.get(score_key(garden)) }

pub fn catch_up() {
  @level = saved_level(@level.id())
  @entry = @saved_entry
}

pub fn open(next: Level) {
  if next.id() != @level.id() { @last_visited.set(next.id()) }
  @level = next
  catch_up()
}

// Returns true if that's the first layout there, or a different one.
pub fn keep_friends_garden(sent: Level) -> Bool {
  is_new = not @friends_levels.any(it => steps_key(it) == steps_key(sent))
  @friends_link.set(Link { level: sent, plan: none }.write())
  is_new
}

// An edit that `amends` the last one is undone along with it.
pub fn adopt(next: Plan, amends: Bool = false) { enter(@entry.edited_to(next), amends) }

pub fn start_over() { enter(Entry { plan: @level.opening_plan }, false) }

fn enter(next: Entry, amends: Bool) {
  vet(next.plan)
  if next == @entry { return }
  (shown, text) = (write_step(@entry, @level), write_step(next, @level))

  // If the last edit was another tab's, its plan stays a step to undo.
  revise((edit it) => it.adopt(text, amends and it.current == shown))
}

pub fn lay_out(next: Layout) {
  if @level.kind is not :mine(_) or next.flaw_under(@plan) is not none {
    panic("the editor let a bad layout through")
  }

  if @level.kind == :mine(next) { return }
  step = write_step(@entry, my_garden(next))
  revise((edit it) => it.adopt(step, false))
}

// What the garden already has is the saved plan, which a tab where the goat was loose may not show.
// Returns false if that's this very plan, and so there's nothing to undo.
pub fn borrow(other: Plan) -> Bool {
  vet(other)
  here = copy @level
  revise((edit it) => {
    saved = entry_in(it.current, here)
    next = saved.replaced_by(other)
    if next != saved { it.adopt(write_step(next, here), false) }
    next != saved
  })
}

// Returns false if My Garden already has this layout and this plan.
pub fn take_copy(layout: Layout, copied: Entry) -> Bool {
  if @level.kind is not :mine(_) or layout.flaw_under(copied.plan) is not none {
    panic("a bad copy got through")
  }

  revise((edit it) => copy_into(edit it, layout, copied))
}

fn vet(next: Plan) {
  if @level.objection_to(next) is not none { panic("the editor let a bad plan through") }
}

pub fn step_back() { revise((edit it) => it.undo()) }

pub fn step_forward() { revise((edit it) => it.redo()) }

// Every change to a plan goes through here.
fn revise<R: Owned>(change: pure fn(edit History) -> R) -> R {
  (key, first) = (steps_key(@level), copy @history)
  answer = @saved_drafts.change(it => change(edit it.value.get_or_insert(key, first)))
  catch_up()
  answer
}

// The level and the entry are still those that she was let loose on, since nothing changes them
// while she's out.
pub fn record_score(report: Report) {
  percent = @entry.score(report) else return
  key = score_key(@level)
  @best_percents.change(it => it.value[key] = max(percent, it.value.get(key) else 0))
}
