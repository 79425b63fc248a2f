// The marks that are made while a garden is laid out: a dot for each handle, and a line round the
// thing that's selected or held.
import browser
import math { tau }
import ../rules/digging { Handle }
import ../rules/layout { Thing }
import ./brushes { Pen, ink, oval, selected_color }

const refused_color = "#ff4b3e"

pub data Chalk { handles: List<Handle>, outlined: Thing?, is_refused: Bool }

pub fn Chalk.paint(self, pen: Pen) {
  if @outlined is some(thing) {
    outline(pen, thing)
    for (color, width) in [
      (ink, 90.0),
      (if @is_refused { refused_color } else { selected_color }, 56.0),
    ] {
      pen.stroke_style = color
      pen.line_width = width
      pen.stroke()
    }
  }

  for handle in @handles {
    at = handle.at.vector()
    oval(pen, at.x, at.y, 95.0, 95.0, ink)
    oval(
      pen,
      at.x,
      at.y,
      70.0,
      70.0,
      if handle.opposite is none { "white" } else { selected_color },
    )
  }
}

fn outline(pen: Pen, thing: Thing) {
  pen.begin_path()
  match thing {
    :bed(it) => pen.arc(it.center.x, it.center.y, it.radius, 0, tau)
    :wall(it) => for end in [it.from, it.to] { pen.line_to(end.x, end.y) }
    :shed(it) => pen.rect(it.left, it.top, it.right - it.left, it.bottom - it.top)
  }
}
