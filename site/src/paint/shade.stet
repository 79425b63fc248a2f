// The middle layer of the picture: the goat's reach.
import browser
import ../rules/fans { Fan }
import ./brushes { Pen, polyline }

// The color goes from yellow toward violet with each post that the rope rounds. These are hues and
// lightnesses. They skip the reds, which look like soil when they're laid over grass.
const tints = [(56, 70), (38, 70), (325, 74), (288, 70), (252, 65)]

// Each band is this much rope.
const band_width = 500.0

// Each fan rubs out what's under it. So fans don't darken each other where they overlap, and their
// outlines are left only round the outside.
pub fn paint_shade(pen: Pen, fans: [Fan]) {
  for fan in fans { polyline(pen, fan.outline, "#fffbe0", 70.0) }
  for fan in fans {
    pen.global_composite_operation = :destination_out
    polyline(pen, fan.outline, "transparent", 1.0)
    pen.fill_style = "black"
    pen.fill()
    pen.global_composite_operation = :source_over
    pen.fill_style = bands(pen, fan)
    pen.fill()
  }
}

// Bands are counted from the rim, so they run on unbroken from one fan into the next.
fn bands(pen: Pen, fan: Fan) -> CanvasGradient {
  (x, y) = (fan.center.x, fan.center.y)
  gradient = pen.create_radial_gradient(x, y, 0, x, y, fan.radius)
  count = (fan.radius / band_width).ceil().to_int_clamped(1)
  for band in reverse 0..count {
    gradient.add_color_stop(outer_edge(fan, band + 1), band_color(fan, band))
    gradient.add_color_stop(outer_edge(fan, band), band_color(fan, band))
  }

  gradient
}

fn outer_edge(fan: Fan, band: Int) -> F64 { max(1.0 - F64(band) * band_width / fan.radius, 0.0) }

fn band_color(fan: Fan, band: Int) -> Text {
  opacity = (if fan.turns == 0 { 44 } else { 68 }) - band % 2 * 11
  (hue, lightness) = tints[min(fan.turns, tints.size - 1)]
  "hsl({hue} 100% {lightness}% / {opacity}%)"
}
