// Points and straight lines on the ground. Everything is in whole millimeters, so whether a rope
// touches a fence is decided exactly.
import vectors { Vec2, vec2 }

part proofs/geometry

pub const meter = 1000

// This is far beyond any garden, and small enough that no product overflows.
const farthest = 100 * meter

pub type Coordinate = Int where -farthest <= it <= farthest

pub data Point { x: Coordinate, y: Coordinate }
pub data Segment { from: Point, to: Point }

pub fn Point.new(x: Coordinate, y: Coordinate) -> Point { Point { x, y } }

// Floats are for laying out, pointing and drawing. None decides what the rope can reach.
pub fn Point.vector(self) -> Vec2<F64> { vec2(F64(@x), F64(@y)) }

pub fn Point.nearest(to: Vec2<F64>) -> Point {
  Point(
    to.x.round().to_int_clamped(-farthest, farthest),
    to.y.round().to_int_clamped(-farthest, farthest),
  )
}

pub fn Segment.new(from: Point, to: Point) -> Segment { Segment { from, to } }

pub fn line(x1: Coordinate, y1: Coordinate, x2: Coordinate, y2: Coordinate) -> Segment {
  Segment(Point(x1, y1), Point(x2, y2))
}

// The spot that's a fraction of the way from one end to the other.
pub fn Segment.along(self, fraction: F64) -> Vec2<F64> {
  @from.vector() + (@to.vector() - @from.vector()) * fraction
}

pub fn Segment.distance_to(self, point: Point) -> F64 {
  run = @to.vector() - @from.vector()
  fraction = (point.vector() - @from.vector()).dot(run) / max(run.length_squared(), 1.0)
  (point.vector() - @along(fraction.clamp(0.0, 1.0))).length()
}

pub fn squared_distance(a: Point, b: Point) -> Int {
  (b.x - a.x) * (b.x - a.x) + (b.y - a.y) * (b.y - a.y)
}

// This is rounded up, so that rounding never lends the goat any rope.
pub fn distance(a: Point, b: Point) -> Int {
  spec exact_square = (b.x - a.x) * (b.x - a.x) + (b.y - a.y) * (b.y - a.y)
  claim 0 <= result <= 300_000
  claim result * result >= exact_square
  claim result == 0 or (result - 1) * (result - 1) < exact_square

  squared = squared_distance(a, b)
  root = squared.isqrt()
  if root * root == squared { root } else { root + 1 }
}

// This is positive on one side of the line, negative on the other, and zero on it.
pub fn Segment.side_of(self, point: Point) -> Int {
  (@to.x - @from.x) * (point.y - @from.y) - (@to.y - @from.y) * (point.x - @from.x)
}

// Whether any of it is less than `reach` from a point. Unlike `distance_to`, this is exact.
pub fn Segment.comes_within(self, reach: Coordinate, point: Point) -> Bool {
  square = squared_distance(@from, @to)
  along = (point.x - @from.x) * (@to.x - @from.x) + (point.y - @from.y) * (@to.y - @from.y)
  if along <= 0 { return squared_distance(@from, point) < reach * reach }
  if along >= square { return squared_distance(@to, point) < reach * reach }
  aside = i128(@side_of(point))
  aside * aside < i128(reach * reach) * square
}

fn Segment.has_to_one_side(self, other: Segment) -> Bool {
  (first, second) = (@side_of(other.from), @side_of(other.to))
  (first > 0 and second > 0) or (first < 0 and second < 0)
}

fn Segment.is_left_of_or_above(self, other: Segment) -> Bool {
  max(@from.x, @to.x) < min(other.from.x, other.to.x)
    or max(@from.y, @to.y) < min(other.from.y, other.to.y)
}

// Whether the two have a point in common. Their ends count, so a rope can't slip through the joint
// between two fences.
pub fn Segment.touches(self, other: Segment) -> Bool {
  if @is_left_of_or_above(other) or other.is_left_of_or_above(self) { return false }
  not @has_to_one_side(other) and not other.has_to_one_side(self)
}

// Whether the straight line between two points touches none of the fences.
pub fn is_clear(from: Point, to: Point, fences: [Segment]) -> Bool {
  claim result == every fence in fences { not Segment(from, to).touches(fence) }

  leg = Segment { from, to }
  fences.all(fence => not leg.touches(fence))
}

// Whether the point that's s/n of the way along `a` is also t/n of the way along `b`.
pub spec fn meet(a: Segment, b: Segment, s: Int, t: Int, n: Int) -> Bool {
  n > 0
    and 0 <= s <= n
    and 0 <= t <= n
    and a.from.x * (n - s) + a.to.x * s == b.from.x * (n - t) + b.to.x * t
    and a.from.y * (n - s) + a.to.y * s == b.from.y * (n - t) + b.to.y * t
}

// If a line is taken not to come within reach of a point, then nor does the spot s/n along it.
pub proof fn no_spot_is_nearer(wall: Segment, reach: Coordinate, point: Point, s: Int, n: Int) {
  require not wall.comes_within(reach, point) and n > 0 and 0 <= s <= n

  spec across = (wall.from.x - point.x) * n + (wall.to.x - wall.from.x) * s
  spec down = (wall.from.y - point.y) * n + (wall.to.y - wall.from.y) * s
  claim across * across + down * down >= reach * reach * n * n

  (x, y) = (wall.from.x - point.x, wall.from.y - point.y)
  (dx, dy) = (wall.to.x - wall.from.x, wall.to.y - wall.from.y)
  if x * dx + y * dy >= 0 {
    heading_away(x, y, dx, dy, s, n, reach * reach)
  } else if (x + dx) * dx + (y + dy) * dy <= 0 {
    heading_away(x + dx, y + dy, -dx, -dy, n - s, n, reach * reach)
  } else {
    passing_by(x, y, dx, dy, s, n, reach * reach)
  }
}

// `touches` misses nothing, even where a rope would meet a fence between two whole millimeters.
pub proof fn a_shared_point_is_a_touch(rope: Segment, fence: Segment, s: Int, t: Int, n: Int) {
  require meet(rope, fence, s, t, n)
  claim rope.touches(fence)

  ends_straddle(rope, fence, s, t, n)
  ends_straddle(fence, rope, t, s, n)
}

pub proof fn a_clear_rope_meets_no_fence(rope: Segment, fences: [Segment], s: Int, t: Int, n: Int) {
  require is_clear(rope.from, rope.to, fences)
  claim every fence in fences { not meet(rope, fence, s, t, n) } by {
    if meet(rope, fence, s, t, n) { a_shared_point_is_a_touch(rope, fence, s, t, n) }
  }
}

// The point that's s/n of the way along one line, and t/n of the way along another.
pub spec data Meeting { s: Int, t: Int, n: Int }

pub spec fn have_a_meeting(a: Segment, b: Segment) -> Bool {
  any at: Meeting { meet(a, b, at.s, at.t, at.n) }
}

// `touches` makes nothing up, so the rope is never stopped by a fence that it doesn't meet.
pub proof fn a_touch_is_a_shared_point(a: Segment, b: Segment) {
  require a.touches(b)
  claim have_a_meeting(a, b)

  if a.side_of(b.from) != a.side_of(b.to) {
    slanted_lines_cross(a, b)
  } else {
    parallel_lines_overlap(a, b)
  }
}
