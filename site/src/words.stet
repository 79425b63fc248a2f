// How the page writes lengths, plans and layouts.
import ./rules/geometry { Point, meter }
import ./rules/layout { Layout, Thing }
import ./rules/plan { Plan }

pub const no_score = "Borrowed plan: no score is kept."

// This rounds up to a tenth, so that a way reads as longer than the rope just when it is.
pub fn in_meters(length: Int) -> Text {
  tenths = length.ceil_div(meter / 10)
  "{tenths / 10}.{tenths % 10} m"
}

expect in_meters(4000) == "4.0 m" and in_meters(4001) == "4.1 m"

// This is for someone who can't see the picture.
pub fn describe(plan: Plan, layout: Layout?, gaps: Set<Point>) -> Text {
  things = layout?.things.map(describe_thing).join("") else ""
  fences = plan.fences.map(fence => " A fence runs from {place(fence.from)} to {place(fence.to)}.")
  var text = "The garden, in meters from its top left. The stake is at {place(plan.stake)}."
  text.add(fences.join("") + things)
  for gap in gaps { text.add(" There's a narrow gap at {place(gap)}.") }
  text
}

fn describe_thing(thing: Thing) -> Text {
  match thing {
    :bed(it) =>
      " A {it.variety.title} bed of radius {in_meters(it.radius)} is at {place(it.center)}."
    :wall(it) => " A wall runs from {place(it.from)} to {place(it.to)}."
    :shed(it) =>
      " The shed runs from {place(Point(it.left, it.top))} to {place(Point(it.right, it.bottom))}."
  }
}

fn place(point: Point) -> Text {
  at = point.vector() * (1.0 / F64(meter))
  "({at.x.to_fixed(2)}, {at.y.to_fixed(2)})"
}
