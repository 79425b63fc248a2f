// Hands what the player does to the one that's at work: landscaper.stet while My Garden is being
// laid out, and editor.stet at any other time. The other one holds nothing meanwhile.
import ./editor
import ./ending { Ending }
import ./landscaper
import ./messages
import ./rules/geometry { Point }
import ./rules/gesture { nearest_peg, on_lawn }

pub var is_laying_out = false
pub var pointed_peg: Point? = none

pub live is_holding = if @is_laying_out { landscaper.is_holding } else { editor.is_holding }
pub live can_grab = if @is_laying_out { landscaper.can_grab } else { editor.can_grab }

pub live has_selection = if @is_laying_out {
  landscaper.has_selection
} else {
  editor.has_selection
}

pub fn set_laying_out(is_on: Bool) {
  end(:moved_on)
  @is_laying_out = is_on
}

pub fn press(point: Point, leeway: F64) {
  if @is_laying_out { landscaper.press(point, leeway) } else { editor.press(point, leeway) }

  // A message would be in the way of any objection to this edit.
  messages.dismiss()
}

pub fn move_to(point: Point, leeway: F64) {
  @pointed_peg = nearest_peg(on_lawn(point))
  if @is_laying_out { landscaper.move_to(point, leeway) } else { editor.move_to(point, leeway) }
}

pub fn release(point: Point) {
  if @is_laying_out { landscaper.release() } else { editor.release(point) }
}

pub fn remove_selected() {
  if @is_laying_out { landscaper.remove_selected() } else { editor.remove_fence() }
}

pub fn end(ending: Ending) {
  if ending.pointing { @pointed_peg = none }
  if @is_laying_out { landscaper.end(ending) } else { editor.end(ending) }
}
