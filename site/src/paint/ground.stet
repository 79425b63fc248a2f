// The bottom layer of the picture: the grass, the beds and the hedge.
import browser
import vectors { Vec2, vec2 }
import ../rules/fans { Fan }
import ../rules/garden { Bed, Garden, hedge }
import ../rules/geometry { distance }
import ../rules/lawn { Plant, is_tuft }
import ./brushes { Pen, block, margin, oval, picture_height, picture_width, polyline, scatter }

const long_grass = "#3f8a3c"
const short_grass = "#b3d86f"
const stubble = "#94c257"
const blade_colors = ["#5aa846", "#64b24b", "#519f42", "#70ba50"]

// A tuft's picture is a square this many pixels wide, which covers this many millimeters.
const tuft_pixels = 64
const tuft_size = 330.0

pub fn paint_turf(pen: Pen) {
  block(pen, -margin, -margin, picture_width, picture_height, long_grass)
}

// While she grazes, each tuft that's gone leaves a pale patch.
pub fn paint_bites(pen: Pen, eaten: [Plant]) {
  for plant in eaten {
    oval(pen, F64(plant.at.x), F64(plant.at.y), 150.0, 150.0, short_grass)
  }
}

// When she has finished, the pale ground is the exact shape of her reach.
pub fn paint_mown(pen: Pen, fans: [Fan]) {
  for fan in fans { polyline(pen, fan.outline, "#2c6b31", 150.0) }
  pen.fill_style = short_grass
  for fan in fans {
    polyline(pen, fan.outline, short_grass, 20.0)
    pen.fill()
  }
}

// There are some two thousand tufts, so they're stamped from a strip of ready-made ones.
pub fn paint_tufts(pen: Pen, standing: [Plant], eaten: [Plant]) {
  pen.fill_style = stubble
  for tuft in eaten.filter(is_tuft) {
    root = root_of(tuft)
    pen.fill_rect(root.x - 22.0, root.y - 70.0, 14, 36)
    pen.fill_rect(root.x + 8.0, root.y - 84.0, 14, 50)
  }

  strip = tuft_strip() else return
  for tuft in standing.filter(is_tuft) {
    root = root_of(tuft)
    chance = scatter(root.x, root.y)
    stamp = (chance * 1000.0).to_int_clamped() % blade_colors.size * tuft_pixels
    size = tuft_size * (0.8 + 0.35 * chance)
    (left, top) = (root.x - size / 2.0, root.y - size)
    pen.draw_image(strip, stamp, 0, tuft_pixels, tuft_pixels, left, top, size, size)
  }
}

// A tuft is painted a little off its place, so that the lawn doesn't look planted in rows.
fn root_of(tuft: Plant) -> Vec2<F64> {
  at = tuft.at.vector()
  at + vec2(scatter(at.x, at.y) - 0.5, scatter(at.y, at.x) + 0.5) * 90.0
}

fn tuft_strip() -> OffscreenCanvas? {
  strip = OffscreenCanvas(tuft_pixels * blade_colors.size, tuft_pixels)
  brush = try strip.get_context("2d")
  for i, color in blade_colors {
    mirror = if i % 2 == 0 { 1 } else { -1 }
    brush.set_transform(mirror, 0, 0, 1, i * tuft_pixels + tuft_pixels / 2, tuft_pixels - 2)
    brush.fill_style = "#337a36"
    brush.fill(Path2D("M-12 0Q-14-18-28-28Q-10-24-3-6Q0-30 14-48Q8-24 8-8Q16-22 29-24Q16-14 13 0Z"))
    brush.fill_style = color
    brush.fill(Path2D("M-8-2Q-9-24-20-42Q-6-32-3-14Q-5-38 1-58Q5-36 4-14Q9-30 22-38Q11-22 8-2Z"))
  }

  strip
}

pub fn paint_bed(pen: Pen, bed: Bed) {
  // A line of no length isn't always painted, so the spine is stretched a hair.
  spine = [bed.spine.from.vector(), bed.spine.to.vector() + vec2(1.0, 0.0)]
  across = F64(bed.radius) * 2.0
  polyline(pen, spine, "rgb(20 50 20 / 0.35)", across + 70.0)
  polyline(pen, spine, "#c98d5e", across)
  polyline(pen, spine, "#4a3020", across - 110.0)
  polyline(pen, spine, "#5f3f29", across - 190.0)
}

// The hedge is three coats of round bushes, each smaller and lighter than the last.
pub fn paint_hedge(pen: Pen) {
  middle = vec2(F64(hedge.right), F64(hedge.bottom)) * 0.5
  coats = [("#173f26", 340.0, 0.0), ("#20552f", 240.0, 40.0), ("#2b6a38", 110.0, 100.0)]
  for (color, radius, lift) in coats {
    for side in hedge.sides() {
      outward = (side.along(0.5) - middle).normalize_or_zero() * 370.0
      bushes = distance(side.from, side.to) / 330
      for i in -1..=bushes {
        at = side.along(F64(i) / F64(bushes)) + outward
        size = radius + 60.0 * scatter(at.x, at.y + radius)
        sway = vec2(scatter(at.y, at.x) - 0.8, scatter(at.x, at.y) - 1.0) * lift * 1.6
        oval(pen, at.x + sway.x, at.y + sway.y, size, size, color)
      }
    }
  }
}
