// How the page writes lengths and plans.
import ./rules/geometry { Point, meter }
import ./rules/plan { Plan }

// This rounds up to a tenth, so that a way reads as longer than the rope just when it is.
pub fn in_meters(length: Int) -> Text {
  tenths = length.ceil_div(meter / 10)
  "{tenths / 10}.{tenths % 10} m"
}

expect in_meters(4000) == "4.0 m" and in_meters(4001) == "4.1 m"

// This is for someone who can't see the picture.
pub fn describe(plan: Plan) -> Text {
  fences = plan.fences.map(fence => " A fence runs from {place(fence.from)} to {place(fence.to)}.")
  "The garden, in meters from its top left. The stake is at {place(plan.stake)}.{fences.join("")}"
}

fn place(point: Point) -> Text {
  at = point.vector() * (1.0 / F64(meter))
  "({at.x.to_fixed(2)}, {at.y.to_fixed(2)})"
}
