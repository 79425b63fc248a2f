// The garden that's being played and the plan for it, which the browser keeps for the next visit.
import json { Json }
import storage
import extra/undo { History }
import ./rules/levels { Level }
import ./rules/notation
import ./rules/plan { Plan }

type SavedPlans = distinct Map<Text, Text>
type BestPercents = distinct Map<Text, Int>
SavedPlans is Json
BestPercents is Json

// All three go by a level's id.
live last_visited = storage.slot<Text>("garden", "")
live saved_plans = storage.slot("plans", SavedPlans(Map()))
live best_percents = storage.slot("best", BestPercents(Map()))

pub var level = levels.find(@last_visited.value) else levels.all[0]
pub var plan = saved_plan_for(@level)
pub var history = History<Plan>.new()

// This covers Undo and a change of garden, which don't go through `adopt`.
tested claim @level.objection_to(@plan) is none

// The most of each lawn that has been mown with no tulip lost.
pub live bests = @best_percents.value.value

fn saved_plan_for(wanted: Level) -> Plan {
  saved = @saved_plans.value
  notation.parse(saved.value.get(wanted.id) else "", wanted) else wanted.opening_plan
}

pub fn open(next: Level) {
  if next.id == @level.id { return }
  @level = next
  @plan = saved_plan_for(next)
  @history.clear()
  @last_visited.set(next.id)
}

// An edit that `amends` the last one is undone along with it.
pub fn adopt(next: Plan, amends: Bool = false) {
  if @level.objection_to(next) is not none { panic("the editor let a bad plan through") }
  if next == @plan { return }
  if not amends { @history.record(@plan) }
  @plan = next
  save_plan()
}

pub fn step_back() {
  if @history.undo(edit @plan) { save_plan() }
}

pub fn step_forward() {
  if @history.redo(edit @plan) { save_plan() }
}

fn save_plan() {
  (id, text) = (copy @level.id, notation.write(@plan))
  @saved_plans.change(it => it.value[id] = copy text)
}

pub fn record_score(percent: Int) {
  id = copy @level.id
  @best_percents.change(it => it.value[id] = max(percent, it.value.get(id) else 0))
}
