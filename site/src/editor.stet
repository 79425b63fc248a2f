// The player's edits to the plan.
import ./changes
import ./ending { Ending }
import ./game
import ./rules/geometry { Point }
import ./rules/gesture { Gesture, Grip, grip_at, nearest_peg }
import ./rules/plan { Objection, Plan, RopeLength }
import ./slider

var held: Gesture? = none
pub var selected: Int? = none
pub var objection: Objection? = none
var hovered: Grip? = none

// A run of changes to the rope is one step to undo.
var is_adjusting_rope = false

pub live draft = Plan { ..(@held?.draft else game.plan), rope: slider.held else game.plan.rope }
pub live grip: Grip? = if @held is some(held) { held.grip } else { @hovered }
pub live is_holding = @held is not none
pub live is_dragging = @held?.is_drag == true
pub live can_grab = @grip is some(grip) and grip != :grass
pub live has_selection = @selected is not none
pub live fences_left = game.level.fence_allowance - @draft.fences.size

pub fn press(point: Point, leeway: F64) {
  @held = Gesture(game.plan, point, leeway, selected: @selected)
  @objection = none
  @is_adjusting_rope = false
}

pub fn move_to(point: Point, leeway: F64) {
  if edit @held is some(held) {
    held.drag_to(point, game.level)
    @objection = held.objection
  } else {
    @hovered = grip_at(game.plan, point, leeway, selected: @selected)
  }
}

// A click selects a fence. On the grass it ends the selection, or else moves the stake.
pub fn release(point: Point) {
  ended = @held.take() else return
  if ended.is_drag {
    changes.adopt(ended.draft)
    if ended.draft != ended.before { @objection = none }
  } else if ended.grip == :grass and @selected is none {
    propose(Plan { ..game.plan, stake: nearest_peg(point) })
  }

  @selected = ended.grip.fence_index()
}

pub fn end(ending: Ending) {
  @hovered = none
  if ending.drag { @held = none }
  if ending.slide { slider.drop() }
  if ending.objection { @objection = none }
  if ending.choices {
    @selected = none
    @is_adjusting_rope = false
  }
}

fn propose(next: Plan) {
  end(:moved_on)
  @objection = game.level.objection_to(next)
  if @objection is none { changes.adopt(next) }
}

pub fn set_rope(length: Int) {
  rope = RopeLength.of(length) else return
  if rope == game.plan.rope { return }
  changes.adopt(Plan { ..game.plan, rope }, amends: @is_adjusting_rope)
  end(:moved_on)
  @is_adjusting_rope = true
}

// Removes the selected fence, or else the newest.
pub fn remove_fence() {
  var next = copy game.plan
  if next.fences.is_empty() { return }
  _ = next.fences.remove(@selected else (next.fences.size - 1))
  propose(next)
}
