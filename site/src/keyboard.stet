// While the picture has the focus, the arrow keys move a pointer from peg to peg, and Enter or
// Space presses its button and then lets it go.
import ./controls
import ./game
import ./pasture
import ./rules/geometry { Point }
import ./rules/gesture { on_lawn }
import ./rules/plan { peg_spacing }

// This is enough to take a fence from the peg under it, and less than the gap between pegs.
const leeway = 160.0
const pegs_with_shift = 4

pub fn press(key: KeyEvent) {
  if pasture.phase != :planning or key.ctrl or key.alt or key.meta { return }
  at = controls.pointed_peg else game.plan.stake
  step = peg_spacing * (if key.shift { pegs_with_shift } else { 1 })
  match key.key {
    "ArrowLeft" => move_to(at.x - step, at.y)
    "ArrowRight" => move_to(at.x + step, at.y)
    "ArrowUp" => move_to(at.x, at.y - step)
    "ArrowDown" => move_to(at.x, at.y + step)
    "Enter" | " " => if not key.repeat { toggle(at) }
    "Delete" if controls.has_selection => controls.remove_selected()
    else => return
  }

  key.prevent_default()
}

fn move_to(x: Int, y: Int) { controls.move_to(on_lawn(Point(x, y)), leeway) }

fn toggle(at: Point) {
  if controls.is_holding { controls.release(at) } else { controls.press(at, leeway) }
  controls.move_to(at, leeway)
}
