// The player's edits to the plan. Any other edit ends a drag that's under way, so that letting go
// can't bring back an older plan. While My Garden is being laid out, the pointer is
// landscaper.stet's.
import ./changes
import ./game
import ./landscaper
import ./messages
import ./rules/geometry { Point }
import ./rules/gesture { Gesture, Grip, grip_at, nearest_peg, on_lawn }
import ./rules/plan { Objection, Plan, RopeLength }

pub var held: Gesture? = none
pub var selected: Int? = none
pub var objection: Objection? = none
pub var pointed_peg: Point? = none
var hovered: Grip? = none

// This is the slider's length while a finger has it. Like any drag, it counts once it's let go.
var held_rope: RopeLength? = none

// A run of changes to the rope is one step to undo.
var is_adjusting_rope = false

pub live draft = Plan { ..(@held?.draft else game.plan), rope: @held_rope else game.plan.rope }
pub live grip: Grip? = if @held is some(held) { held.grip } else { @hovered }
pub live is_holding = @held is not none or landscaper.held is not none
pub live can_grab = (@grip is some(grip) and grip != :grass) or landscaper.handle is not none
pub live has_selection = @selected is not none or landscaper.selected is not none
pub live fences_left = game.level.fence_allowance - @draft.fences.size

pub fn press(point: Point, leeway: F64) {
  if landscaper.is_at_work {
    landscaper.press(point, leeway)
  } else {
    @held = Gesture(game.plan, point, leeway, selected: @selected)
  }

  @objection = none
  @is_adjusting_rope = false

  // A message would be in the way of any objection to this edit.
  messages.dismiss()
}

pub fn move_to(point: Point, leeway: F64) {
  @pointed_peg = nearest_peg(on_lawn(point))
  if landscaper.is_at_work {
    landscaper.move_to(point, leeway)
  } else if edit @held is some(held) {
    held.drag_to(point, game.level)
    @objection = held.objection
  } else {
    @hovered = grip_at(game.plan, point, leeway, selected: @selected)
  }
}

pub fn leave() {
  landscaper.leave()
  @pointed_peg = none
  @hovered = none
}

// A selection outlasts this, since the focus may be on its way to the Remove button.
pub fn lose_focus() {
  landscaper.drop()
  @held = none
  leave()
}

pub fn cancel_drag() {
  lose_focus()
  landscaper.forget_flaw()
  @held_rope = none
  @objection = none
}

// A click selects a fence. On the grass it ends the selection, or else moves the stake.
pub fn release(point: Point) {
  landscaper.release()
  ended = @held.take() else return
  if ended.is_drag {
    changes.adopt(ended.draft)
    if ended.draft != ended.before { @objection = none }
  } else if ended.grip == :grass and @selected is none {
    propose(Plan { ..game.plan, stake: nearest_peg(point) })
  }

  @selected = ended.grip.fence_index()
}

pub fn toggle_laying_out() {
  let_go()
  landscaper.set_at_work(not landscaper.is_at_work)
}

pub fn let_go() {
  landscaper.let_go()
  @held = none
  @held_rope = none
  @selected = none
  @objection = none
  @hovered = none
  @is_adjusting_rope = false
}

fn propose(next: Plan) {
  let_go()
  @objection = game.level.objection_to(next)
  if @objection is none { changes.adopt(next) }
}

pub fn start_over() {
  let_go()
  changes.start_over()
}

pub fn set_rope(length: Int) {
  rope = RopeLength.of(length) else return
  if rope == game.plan.rope { return }
  changes.adopt(Plan { ..game.plan, rope }, amends: @is_adjusting_rope)
  let_go()
  @is_adjusting_rope = true
}

pub fn hold_rope() { @held_rope = game.plan.rope }

pub fn slide_rope(length: Int) {
  if @held_rope is not none { @held_rope = RopeLength.of(length) }
}

pub fn release_rope() { set_rope(@held_rope.take() else return) }

pub fn undo() {
  let_go()
  messages.dismiss()
  changes.undo()
}

pub fn redo() {
  let_go()
  messages.dismiss()
  changes.redo()
}

pub fn remove_selected() {
  if landscaper.is_at_work { landscaper.remove_selected() } else { remove_fence() }
}

// Removes the selected fence, or else the newest.
pub fn remove_fence() {
  var next = copy game.plan
  if next.fences.is_empty() { return }
  _ = next.fences.remove(@selected else (next.fences.size - 1))
  propose(next)
}
