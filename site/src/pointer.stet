// Turns a mouse or a finger on the picture into edits. Two fingers are a pinch, and edit nothing.
import browser
import vectors { vec2 }
import ./controls
import ./paint/brushes { margin, picture_height, picture_width }
import ./pasture
import ./rules/geometry { Point }

// How far off a press may be, in pixels.
const mouse_leeway = 15.0
const finger_leeway = 18.0

var pressed_id = 0

// Whether the latest press joined a finger that was already down, anywhere on the page.
var is_pinch = false

task watch_for_pinches {
  document.on_pointerdown(press => count_fingers(press), capture: true)
}

fn count_fingers(press: browser.PointerEvent) {
  @is_pinch = press.pointer_type == "touch" and not press.is_primary
  if @is_pinch { controls.end(:touch_canceled) }
}

pub fn down(event: PointerEvent) {
  if pasture.phase != :planning or event.button != 0 { return }
  if event.touch and (@is_pinch or controls.is_holding or is_near_miss(event)) { return }
  @pressed_id = event.id
  controls.press(point_of(event), leeway_of(event))
}

pub fn move(event: PointerEvent) {
  if pasture.phase != :planning or (event.touch and @is_pinch) { return }
  if not controls.is_holding or event.id == @pressed_id {
    controls.move_to(point_of(event), leeway_of(event))
  }
}

pub fn up(event: PointerEvent) {
  if event.id == @pressed_id { controls.release(point_of(event)) }
}

pub fn cancel(event: PointerEvent) {
  if event.id == @pressed_id { controls.end(:touch_canceled) }
}

// A browser gives the picture a touch that lands just outside it, which may be meant to scroll.
fn is_near_miss(event: PointerEvent) -> Bool {
  not (0.0 <= event.x <= event.width and 0.0 <= event.y <= event.height)
}

fn point_of(event: PointerEvent) -> Point {
  spot = vec2(event.x, event.y) * (picture_width / event.width)
  inside = vec2(spot.x.clamp(0.0, picture_width), spot.y.clamp(0.0, picture_height))
  Point.nearest(inside - vec2(margin, margin))
}

fn leeway_of(event: PointerEvent) -> F64 {
  (if event.touch { finger_leeway } else { mouse_leeway }) * picture_width / event.width
}
