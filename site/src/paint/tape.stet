// A ring round the peg that's pointed at, and a dotted line along the shortest way to it.
import browser
import vectors { Vec2, vec2 }
import ../rules/geometry { Point }
import ../rules/way { Way }
import ../words { in_meters }
import ./brushes { Pen, ink, oval, polyline }

pub data Tape { peg: Point, way: Way? }

pub fn Tape.reading(self) -> Text? { @way.map(way => in_meters(way.length)) }

// This goes under the fences, and the ring goes over them.
pub fn Tape.paint_line(self, pen: Pen) {
  way = @way else return
  points = way.points.map(point => point.vector())
  pen.set_line_dash([1, 110])
  polyline(pen, points, ink, 58.0)
  polyline(pen, points, "white", 38.0)
  pen.set_line_dash(List<F64>())
}

pub fn Tape.paint_ring(self, pen: Pen) {
  at = @peg.vector()
  if @reading() is some(text) { paint_label(pen, text, at - vec2(0.0, 360.0)) }

  oval(pen, at.x, at.y, 100.0, 100.0, ink)
  oval(pen, at.x, at.y, 80.0, 80.0, "white")
  oval(pen, at.x, at.y, 40.0, 40.0, ink)
}

fn paint_label(pen: Pen, text: Str, middle: Vec2<F64>) {
  polyline(pen, [middle - vec2(240.0, 0.0), middle + vec2(240.0, 0.0)], ink, 290.0)
  pen.fill_style = "white"
  pen.font = "600 180px system-ui, sans-serif"
  pen.text_align = :center
  pen.fill_text(text, middle.x, middle.y + 62.0)
}
