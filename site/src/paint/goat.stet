// The goat, in centimeters. Her rope is tied to her halter, so she's measured from the ground under
// her muzzle, and the rest of her trails behind.
import browser
import ./brushes { Pen, fill, oval, shadow, stroke }

const coat = "#fffaf0"
const far_coat = "#dccfb8"
const patch = "#b9814f"
const dark_brown = "#46321f"

pub type Mood = straining | trotting | content

// `trophy` is the color of a tulip in her mouth.
pub data Goat { mood: Mood, faces_left: Bool, trophy: Literal? = none }

pub fn paint_goat(pen: Pen, goat: Goat, seconds: F64) {
  if goat.faces_left { pen.scale(-1, 1) }

  // With her head up she can stand right over the end of her rope, and out of the hedge.
  if goat.mood == :content { pen.translate(34, 0) }
  gait = if goat.mood == :trotting { (seconds * 22.0).sin() } else { 0.0 }
  lean = if goat.mood == :straining { -7.0 } else { 0.0 }
  oval(pen, -56.0, 1.0, 42.0, 9.0, shadow)
  paint_leg(pen, -74.0, lean - gait * 10.0, far_coat)
  paint_leg(pen, -42.0, lean + gait * 10.0, far_coat)
  paint_leg(pen, -83.0, lean + gait * 10.0, coat)
  paint_leg(pen, -51.0, lean - gait * 10.0, coat)
  pen.translate(0, -2.0 * gait.abs())

  (x, y, tilt) = if goat.mood == :content { (-28.0, -76.0, 0.2) } else { (-17.0, -33.0, 0.62) }
  paint_body(pen, "M-46-48L{x} {y}", seconds)
  if goat.mood == :content { stroke(pen, "M-34-14Q-20-30-19-64", "#e9c27c", 3.4) }
  pen.translate(x, y)
  pen.rotate(tilt + 0.05 * (seconds * 3.0).sin() + 0.12 * gait)
  paint_head(pen, goat, seconds)
}

fn outlined(pen: Pen, shape: Str, color: Str) {
  stroke(pen, shape, dark_brown, 3.6)
  fill(pen, shape, color)
}

fn paint_leg(pen: Pen, hip: F64, swing: F64, color: Str) {
  leg = "M{hip} -38L{hip + swing * 0.3 - 1.0} -18L{hip + swing} -3"
  stroke(pen, leg, dark_brown, 9.0)
  stroke(pen, leg, color, 5.6)
  oval(pen, hip + swing + 0.5, -1.0, 4.8, 3.4, dark_brown)
}

fn paint_body(pen: Pen, neck: Str, seconds: F64) {
  wag = 4.0 * (seconds * 9.0).sin()
  outlined(pen, "M-88-52Q-99-58 {wag - 97.0}-72Q-88-68-82-60Z", patch)
  stroke(pen, neck, dark_brown, 20.6)
  outlined(pen, "M-92-47Q-93-66-72-64Q-60-62-48-65Q-33-64-33-46Q-34-28-60-27Q-91-26-92-47Z", coat)
  stroke(pen, neck, coat, 17.0)
  fill(pen, "M-84-63Q-78-65-72-64Q-64-63-58-63Q-56-46-70-45Q-84-46-84-63Z", patch)
  oval(pen, -52.0, -40.0, 5.0, 4.0, patch)
}

fn paint_head(pen: Pen, goat: Goat, seconds: F64) {
  chew = if goat.mood == :straining { 0.0 } else { 1.4 * (seconds * 9.0).sin() }
  outlined(pen, "M3-10Q2-26-12-31Q-4-22-3-10Z", "#b39a6b")
  outlined(pen, "M-2-10Q-6-28-24-28Q-12-22-9-8Z", "#dcc595")
  outlined(pen, "M10 8Q12 18 {18.0 + chew} 23Q21 14 19 6Z", far_coat)
  outlined(pen, "M-12-1Q-11-14 2-13Q10-12 22-4Q28 1 23 {7.0 + chew}Q14 12 0 12Q-11 10-12-1Z", coat)
  outlined(pen, "M-6-6Q-18-10-27 0Q-15 6-6-1Z", patch)
  oval(pen, 22.0, -0.5, 3.0, 2.5, "#e58f8f")
  stroke(pen, "M13-9L12 10M12 3L-6 8", "#d8402f", 2.6)

  is_blinking = seconds.floor_mod(4.0) > 3.85
  oval(pen, 4.0, -4.0, 2.7, if is_blinking { 0.5 } else { 2.9 }, dark_brown)
  if not is_blinking { oval(pen, 4.6, -5.2, 0.9, 0.9, "white") }
  if goat.trophy is some(color) {
    stroke(pen, "M18 6Q30 4 37 12", "#2f8a3c", 2.6)
    outlined(pen, "M35 10Q45 5 52 15L46 16L48 23L41 20L39 27Q30 19 35 10Z", color)
  }
}
