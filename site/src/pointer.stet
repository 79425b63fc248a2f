// Turns a mouse or a finger on the picture into edits. Only the first one that's down counts.
import vectors { vec2 }
import ./editor
import ./paint/brushes { margin, picture_height, picture_width }
import ./pasture
import ./rules/geometry { Point }

// How far off a press may be, in pixels.
const mouse_leeway = 15.0
const finger_leeway = 18.0

var pressed_id = 0

pub fn down(event: PointerEvent) {
  if pasture.phase != :planning { return }
  if event.button != 0 or (event.touch and editor.is_holding) { return }
  @pressed_id = event.id
  editor.press(point_of(event), leeway_of(event))
}

pub fn move(event: PointerEvent) {
  if pasture.phase != :planning { return }
  if not editor.is_holding or event.id == @pressed_id {
    editor.move_to(point_of(event), leeway_of(event))
  }
}

pub fn up(event: PointerEvent) {
  if event.id == @pressed_id { editor.release(point_of(event)) }
}

pub fn cancel(event: PointerEvent) {
  if event.id == @pressed_id { editor.let_go() }
}

fn point_of(event: PointerEvent) -> Point {
  spot = vec2(event.x, event.y) * (picture_width / event.width)
  inside = vec2(spot.x.clamp(0.0, picture_width), spot.y.clamp(0.0, picture_height))
  Point.nearest(inside - vec2(margin, margin))
}

fn leeway_of(event: PointerEvent) -> F64 {
  (if event.touch { finger_leeway } else { mouse_leeway }) * picture_width / event.width
}
