// The garden that's being played and the plan for it, which the browser keeps for the next visit.
import json { Json }
import storage
import ./rules/drafts { Drafts }
import ./rules/entry { Entry }
import ./rules/levels { Level }
import ./rules/notation
import ./rules/plan { Plan }
import ./rules/report { Report }

type SavedDrafts = distinct Map<Text, Drafts>
type SavedPlans = distinct Map<Text, Text>
type BestPercents = distinct Map<Text, Int>
SavedDrafts is Json
SavedPlans is Json
BestPercents is Json

// All of these go by a level's id.
live last_visited = storage.slot<Text>("garden", "")
live saved_drafts = storage.slot("drafts", SavedDrafts(Map()))
live best_percents = storage.slot("best", BestPercents(Map()))

// Earlier versions of the page saved a plan by itself. It's read until its garden is next edited.
live older_plans = storage.slot("plans", SavedPlans(Map()))

pub var level = levels.find(@last_visited.value) else levels.all[0]

pub live history = @saved_drafts.value.value.get(@level.id)
  else Drafts(@older_plans.value.value.get(@level.id) else notation.write(@level.opening_plan))

live saved_entry = notation.parse_entry(@history.current, @level)

// This is the saved plan, unless another tab has changed that and this one has yet to catch up.
var entry = @saved_entry
pub live plan = @entry.plan
pub live is_borrowed = @entry.is_borrowed
pub live is_behind = @entry != @saved_entry

// This covers Undo and a change of garden, which don't go through `vet`.
tested claim @level.objection_to(@plan) is none

// The most of each lawn that has been mown with no tulip lost, on a plan of the player's own.
pub live bests = @best_percents.value.value

pub fn catch_up() { @entry = @saved_entry }

pub fn open(next: Level) {
  if next.id == @level.id { return }
  @level = next
  catch_up()
  @last_visited.set(next.id)
}

// An edit that `amends` the last one is undone along with it.
pub fn adopt(next: Plan, amends: Bool = false) { enter(@entry.edited_to(next), amends) }

pub fn start_over() { enter(Entry { plan: @level.opening_plan }, false) }

fn enter(next: Entry, amends: Bool) {
  vet(next.plan)
  if next == @entry { return }
  (shown, text) = (notation.write_entry(@entry), notation.write_entry(next))

  // If the last edit was another tab's, its plan stays a step to undo.
  revise((edit it) => it.adopt(text, amends and it.current == shown))
}

// What the garden already has is the saved plan, which a tab where the goat was loose may not show.
// Returns false if that's this very plan, and so there's nothing to undo.
pub fn borrow(other: Plan) -> Bool {
  vet(other)
  here = copy @level
  revise((edit it) => {
    saved = notation.parse_entry(it.current, here)
    next = saved.replaced_by(other)
    if next != saved { it.adopt(notation.write_entry(next), false) }
    next != saved
  })
}

fn vet(next: Plan) {
  if @level.objection_to(next) is not none { panic("the editor let a bad plan through") }
}

pub fn step_back() { revise((edit it) => it.undo()) }

pub fn step_forward() { revise((edit it) => it.redo()) }

// Every change to a plan goes through here.
fn revise<R: Owned>(change: pure fn(edit Drafts) -> R) -> R {
  (id, first) = (copy @level.id, copy @history)
  answer = @saved_drafts.change(it => change(edit it.value.get_or_insert(id, first)))
  catch_up()
  answer
}

// The entry is still the one that she was let loose on, since nothing changes it while she's out.
pub fn record_score(report: Report) {
  percent = @entry.score(report) else return
  id = copy @level.id
  @best_percents.change(it => it.value[id] = max(percent, it.value.get(id) else 0))
}
