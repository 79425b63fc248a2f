// A way is a line that a taut rope can take: straight legs, from one point to the next.
import ./geometry { Point, Segment, distance, is_clear }

pub spec fn length_of(points: [Point]) -> Int {
  claim result >= 0

  if points.size < 2 { return 0 }
  last = points.size - 1
  length_of(points[..last]) + distance(points[last - 1], points[last])
}

pub spec fn avoids(points: [Point], fences: [Segment]) -> Bool {
  every i in 1..points.size { is_clear(points[i - 1], points[i], fences) }
}

pub type Way { pub readonly points: List<Point>, pub readonly end: Point, pub readonly length: Int }
  claim @points.size >= 1 and @end == @points[@points.size - 1]
  claim @length == length_of(@points)

pub fn Way.new(start: Point) -> Way { Way { points: [start], end: start, length: 0 } }

// This way, and then straight on to `next`.
pub fn Way.then(take self, next: Point) -> Way {
  claim result.points[0] == @points[0] and result.end == next
  claim result.length == @length + distance(@end, next)

  if next == @end { return self }
  Way { points: @points + [next], end: next, length: @length + distance(@end, next) }
}

pub fn Way.legs(self) -> List<Segment> {
  List.filled_by(@points.size - 1, i => Segment(@points[i], @points[i + 1]))
}

pub fn Way.through(points: [Point]) -> Way {
  require points.size >= 1

  var way = Way(points[0])
  for point in points[1..] { way = way.then(point) }
  way
}

// The first `length` millimeters of this way. Its end is rounded, so it may not be quite on the
// line.
pub fn Way.cut_to(self, length: Int) -> Way {
  var way = Way(@points[0])
  for leg in @legs() {
    (left, whole) = (max(length - way.length, 0), distance(leg.from, leg.to))
    if left < whole {
      return way.then(Point.nearest(leg.along(F64(left) / F64(whole))))
    }

    way = way.then(leg.to)
  }

  way
}

pub fn Way.ends_leftward(self) -> Bool { @legs().last() is some(leg) and leg.to.x < leg.from.x }
