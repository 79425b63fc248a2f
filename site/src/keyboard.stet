// While the picture has the focus, the arrow keys move a pointer from peg to peg, and Enter or
// Space presses its button and then lets it go.
import ./editor
import ./game
import ./pasture
import ./rules/geometry { Point }
import ./rules/gesture { on_lawn }
import ./rules/plan { peg_spacing }

// This is enough to take a fence from the peg under it, and less than the gap between pegs.
const leeway = 160.0
const pegs_with_shift = 4

pub fn press(key: KeyEvent) {
  if pasture.phase != :planning or key.ctrl or key.alt or key.meta { return }
  at = editor.pointed_peg else game.plan.stake
  step = peg_spacing * (if key.shift { pegs_with_shift } else { 1 })
  match key.key {
    "ArrowLeft" => move_to(at.x - step, at.y)
    "ArrowRight" => move_to(at.x + step, at.y)
    "ArrowUp" => move_to(at.x, at.y - step)
    "ArrowDown" => move_to(at.x, at.y + step)
    "Enter" | " " => if not key.repeat { toggle(at) }
    "Delete" if editor.has_selection => editor.remove_selected()
    else => return
  }

  key.prevent_default()
}

fn move_to(x: Int, y: Int) { editor.move_to(on_lawn(Point(x, y)), leeway) }

fn toggle(at: Point) {
  if editor.is_holding { editor.release(at) } else { editor.press(at, leeway) }
  editor.move_to(at, leeway)
}
