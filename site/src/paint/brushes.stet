// What all the painting shares. Its units are the garden's millimeters. The ground is seen from
// above, and whatever stands on it is seen from the side, as in a picture book.
import browser
import math { tau }
import vectors { Vec2 }
import ../rules/garden

// The picture has this much room for the hedge on each side of the lawn.
pub const margin = 600.0
pub const picture_width = F64(garden.width) + 2.0 * margin
pub const picture_height = F64(garden.depth) + 2.0 * margin

pub const shadow = "rgb(15 45 20 / 0.3)"
pub const ink = "#22331c"
pub const timber = "#5a4128"
pub const selected_color = "#ffd93b"

pub type Pen = CanvasRenderingContext2D

// Wipes a canvas, and makes it `pixels` wide.
pub fn blank_pen(canvas: HTMLCanvasElement, pixels: Int) -> Pen? {
  scale = F64(pixels) / picture_width
  height = (picture_height * scale).to_int_clamped(1)
  if canvas.width != pixels or canvas.height != height {
    canvas.width = pixels
    canvas.height = height
  }

  pen = try canvas.get_context("2d")
  pen.set_transform(scale, 0, 0, scale, margin * scale, margin * scale)
  pen.clear_rect(-margin, -margin, picture_width, picture_height)
  pen.line_cap = :round
  pen.line_join = :round
  pen
}

pub fn oval(pen: Pen, x: F64, y: F64, radius_x: F64, radius_y: F64, color: Str) {
  pen.fill_style = color
  pen.begin_path()
  pen.ellipse(x, y, radius_x, radius_y, 0, 0, tau)
  pen.fill()
}

pub fn block(pen: Pen, x: F64, y: F64, width: F64, height: F64, color: Str) {
  pen.fill_style = color
  pen.fill_rect(x, y, width, height)
}

// Strokes a line, and leaves it as the pen's path.
pub fn polyline(pen: Pen, points: [Vec2<F64>], color: Str, width: F64) {
  pen.stroke_style = color
  pen.line_width = width
  pen.begin_path()
  for point in points { pen.line_to(point.x, point.y) }
  pen.stroke()
}

// These two take a shape in SVG's path syntax.
pub fn fill(pen: Pen, shape: Str, color: Str) {
  pen.fill_style = color
  pen.fill(Path2D(shape))
}

pub fn stroke(pen: Pen, shape: Str, color: Str, width: F64) {
  pen.stroke_style = color
  pen.line_width = width
  pen.stroke(Path2D(shape))
}

// A number from 0 up to 1 that looks random, but is always the same for the same spot.
pub fn scatter(x: F64, y: F64) -> F64 { ((x * 0.0129 + y * 0.0782).sin() * 43758.5).floor_mod(1.0) }

// Paints a figure that's measured in centimeters from its foot.
pub fn stand_at(pen: Pen, foot: Vec2<F64>, paint: fn()) {
  pen.save()
  pen.translate(foot.x, foot.y)
  pen.scale(10, 10)
  paint()
  pen.restore()
}
