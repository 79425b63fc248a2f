import ./geometry { Point, line }

const behind_fence = Plant { at: Point(2000, 0), kind: :tulip(:ballerina) }
const in_the_open = Plant { at: Point(-4000, 0), kind: :tulip(:ballerina) }
const tuft = Plant { at: Point(0, 100), kind: :tuft }

fn waiting_spot(rope: Size) -> Point {
  tether = Tether(Point(0, 0), rope, [line(1000, -3000, 1000, 3000)])
  waiting_rope(tether, way_to_nearest_tulip(tether, [tuft, behind_fence, in_the_open])).end
}

test "she strains toward the tulip that's nearest by rope, and not by eye" {
  expect waiting_spot(2500) == Point(-2500, 0)
}

test "she waits just short of a tulip that she could have" {
  expect waiting_spot(9000) == Point(-3700, 0)
}
