// The things that stand in the garden, each in centimeters from its foot.
import browser
import vectors { Vec2 }
import ./brushes { Pen, block, fill, oval, shadow, stroke, timber }

pub type Fate = safe | in_reach | eaten

pub fn paint_tulip(pen: Pen, color: Str, fate: Fate, seconds: F64) {
  if fate == :eaten {
    stroke(pen, "M0 0L0-10M0 0L-5-5", "#7cc456", 3.0)
    oval(pen, 7.0, 3.0, 4.0, 2.2, color)
    return
  }

  // One that's in danger trembles, and wears an exclamation mark.
  pace = if fate == :in_reach { 22.0 } else { 1.7 }
  pen.rotate(0.07 * (seconds * pace).sin())
  fill(pen, "M0 0Q-11-6-10-19Q-3-13 0-4Q3-11 10-16Q10-5 0 0Z", "#63b862")
  stroke(pen, "M0 0L0-22", "#7cc95e", 2.6)
  cup = "M0-18Q-11-19-9-38L-4-33L0-40L4-33L9-38Q11-19 0-18Z"
  stroke(pen, cup, "rgb(50 20 10 / 0.6)", 2.2)
  fill(pen, cup, color)
  fill(pen, "M0-18Q-11-19-9-38Q-1-31 0-18Z", "rgb(255 255 255 / 0.25)")
  if fate == :in_reach {
    oval(pen, 6.0, -22.0, 9.0, 9.0, "white")
    oval(pen, 6.0, -22.0, 7.8, 7.8, "#2b1a14")
    stroke(pen, "M6-26.5v4.5m0 4v0.2", "white", 2.6)
  }
}

pub fn paint_stake(pen: Pen) {
  oval(pen, 0.0, 0.0, 23.0, 18.0, "rgb(255 255 255 / 0.55)")
  oval(pen, 0.0, 0.0, 13.0, 9.0, "#5f3f29")
  pole = "M-4 0L-6-52L6-52L4 0Z"
  stroke(pen, pole, timber, 3.6)
  fill(pen, pole, "#c58f55")
  oval(pen, 0.0, -53.0, 10.5, 8.0, timber)
  oval(pen, 0.0, -53.0, 8.7, 6.2, "#e8492f")
  coils = "M-7-9L7-11M-7-14L7-16M-7-19L7-21"
  stroke(pen, coils, timber, 6.0)
  stroke(pen, coils, "#f3d394", 3.2)
}

// A fence's two rails, from here to `next`.
pub fn paint_rails(pen: Pen, next: Vec2<F64>, color: Str) {
  rails = "M0-10l{next.x} {next.y}M0-23l{next.x} {next.y}"
  stroke(pen, rails, timber, 5.6)
  stroke(pen, rails, color, 3.0)
}

pub fn paint_picket(pen: Pen, color: Str) {
  board = "M-4 0L-4-29L0-35L4-29L4 0Z"
  stroke(pen, board, timber, 2.8)
  fill(pen, board, color)
}

pub fn paint_post(pen: Pen, color: Str) {
  oval(pen, 0.0, 0.0, 12.0, 8.0, shadow)
  post = "M-6 1L-6-36L6-36L6 1Z"
  stroke(pen, post, timber, 3.2)
  fill(pen, post, color)
  block(pen, 2.0, -36.0, 4.0, 37.0, "rgb(90 65 40 / 0.18)")
  oval(pen, 0.0, -41.0, 9.0, 9.0, timber)
  oval(pen, 0.0, -41.0, 7.4, 7.4, color)
}

// A short length of dry stone wall. `grain` is from 0 to 1, and makes each a little different.
pub fn paint_stones(pen: Pen, grain: F64) {
  for course in 0..3 {
    (x, y) = (F64(course % 2) * 6.0 - 5.0 + 4.0 * grain, -10.0 * F64(course))
    oval(pen, x, y, 15.0, 11.0, "#4d4a45")
    oval(pen, x, y - 0.6, 13.4, 9.2, "hsl(38 10% {48.0 + 9.0 * F64(course) + 12.0 * grain}%)")
  }
}

// Its foot is its front left corner. The roof stays over its own ground, and so hides no grass.
// One that's too small for the door and the window is a larger one, scaled down.
pub fn paint_shed(pen: Pen, width: F64, depth: F64) {
  scale = min(min(width / 180.0, depth / 150.0), 1.0)
  pen.scale(scale, scale)
  paint_roomy_shed(pen, width / scale, depth / scale)
}

fn paint_roomy_shed(pen: Pen, width: F64, depth: F64) {
  eaves = 78.0
  block(pen, 0.0, 10.0 - depth, width + 10.0, depth, shadow)
  block(pen, 0.0, -eaves, width, eaves, "#6fa3ad")
  for plank in 1..12 {
    block(pen, width * F64(plank) / 12.0, -eaves, 1.4, eaves, "#55868f")
  }

  block(pen, 30.0, -64.0, 46.0, 64.0, "#fff6e0")
  block(pen, 34.0, -60.0, 38.0, 60.0, "#3e6670")
  oval(pen, 65.0, -28.0, 2.8, 2.8, "#ffd45e")
  block(pen, width - 86.0, -60.0, 56.0, 38.0, "#fff6e0")
  block(pen, width - 82.0, -56.0, 22.0, 30.0, "#c5e8f2")
  block(pen, width - 56.0, -56.0, 22.0, 30.0, "#c5e8f2")
  block(pen, 0.0, -eaves, width, 14.0, shadow)
  paint_roof(pen, width, -depth, -eaves)
}

fn paint_roof(pen: Pen, width: F64, top: F64, bottom: F64) {
  (rows, columns) = (7, 10)
  (across, down) = (width / F64(columns), (bottom - top) / F64(rows))
  block(pen, -2.0, top, width + 4.0, bottom - top, "#7d3a28")
  for row in reverse 0..rows {
    for column in 0..columns {
      (x, y) = (across * (F64(column) + 0.5), top + down * (F64(row) + 0.6))
      oval(pen, x, y + 2.0, across * 0.56, down * 0.75, "#7d3a28")
      oval(
        pen,
        x,
        y,
        across * 0.5,
        down * 0.72,
        "hsl(15 55% {49 + (row * 5 + column * 7) % 4 * 2}%)",
      )
    }
  }

  stroke(pen, "M0 {top}h{width}", "#8f432e", 11.0)
}
