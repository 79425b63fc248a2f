// The mark for a narrow gap. It's a hollow diamond, so that it hides neither a post nor a handle.
import browser
import ../rules/geometry { Point }
import ./brushes { Pen, stroke }

// They're painted a coat at a time, so that neighbors don't cut into each other.
pub fn paint_gaps(pen: Pen, gaps: Set<Point>) {
  for (color, width) in [("white", 130.0), ("#f511d6", 76.0)] {
    for at in gaps {
      stroke(pen, "M{at.x} {at.y - 280}l280 280l-280 280l-280-280Z", color, width)
    }
  }
}
