// Where a goat can get to, given her stake, her rope and the fences.
//
// A rope may not even touch a fence, so it bends at a post's corners, which are the four points a
// millimeter from it each way. An anchor is the shortest way to a corner, or the empty way at the
// stake. The shortest way to anywhere else is an anchor and one more straight leg.
import ./geometry { Point, Segment, a_shared_point_is_a_touch, distance, is_clear, meet }
import ./way { Way, avoids, length_of }

pub type Tether {
  pub readonly stake: Point,
  pub readonly rope: Size,
  pub readonly fences: List<Segment>,
  pub readonly anchors: List<Way>,
}
  claim every anchor in @anchors { is_laid(anchor, @stake, @fences) }
  claim @anchors.size >= 1 and @anchors[0].end == @stake and @anchors[0].length == 0
  claim improves_on(@anchors, @anchors, @fences)

// Whether a way starts at the stake and touches no fence.
pub spec fn is_laid(way: Way, stake: Point, fences: [Segment]) -> Bool {
  way.points[0] == stake and avoids(way.points, fences)
}

spec fn is_corner_of(point: Point, post: Point) -> Bool {
  (point.x - post.x).abs() == 1 and (point.y - post.y).abs() == 1
}

pub spec fn is_corner(point: Point, fences: [Segment]) -> Bool {
  any fence in fences {
    is_corner_of(point, fence.from) or is_corner_of(point, fence.to)
  }
}

spec fn has_way_within(ways: [Way], target: Point, length: Int) -> Bool {
  any way in ways { way.end == target and way.length <= length }
}

// Whether `later` gets to a corner at least as soon as going on from any of `earlier` would.
spec fn improves_at(corner: Point, later: [Way], earlier: [Way], fences: [Segment]) -> Bool {
  every way in earlier {
    if is_clear(way.end, corner, fences) {
      has_way_within(later, corner, way.length + distance(way.end, corner))
    }
  }
}

spec fn improves_on(later: [Way], earlier: [Way], fences: [Segment]) -> Bool {
  every point: Point {
    if is_corner(point, fences) { improves_at(point, later, earlier, fences) }
  }
}

// Each round allows the rope one more bend, until that no longer shortens anything.
pub fn Tether.new(stake: Point, rope: Size, fences: [Segment]) -> Tether {
  claim result.stake == stake and result.rope == rope and result.fences == fences

  var anchors: List<Way> = [Way(stake)]
  loop {
    improved = with_another_bend(anchors, stake, fences)
    if improved == anchors { return Tether { stake, rope, fences, anchors } }
    anchors = improved
  }
}

fn with_another_bend(anchors: [Way], stake: Point, fences: [Segment]) -> List<Way> {
  proved require every anchor in anchors { is_laid(anchor, stake, fences) }
  claim every way in result { is_laid(way, stake, fences) }
  claim result.size >= 1 and result[0].end == stake and result[0].length == 0
  claim improves_on(result, anchors, fences)

  var ways: List<Way> = [Way(stake)]
  corners = corners_of(fences)
  for i, corner in corners {
    invariant every done in corners[..i] { improves_at(done, ways, anchors, fences) }

    if best_anchor(anchors, corner, fences) is some(best) { ways.push(anchors[best].then(corner)) }
  }

  ways
}

fn corners_of(fences: [Segment]) -> List<Point> {
  claim every point: Point {
    if is_corner(point, fences) { result.has(point) }
  }

  var corners = List<Point>()
  for fence in fences {
    corners.extend(corners_around(fence.from))
    corners.extend(corners_around(fence.to))
  }

  corners
}

fn corners_around(post: Point) -> List<Point> {
  claim every point: Point {
    if is_corner_of(point, post) { result.has(point) }
  }

  (left, right, top, bottom) = (post.x - 1, post.x + 1, post.y - 1, post.y + 1)
  [Point(left, top), Point(right, top), Point(right, bottom), Point(left, bottom)]
}

// The position of the anchor that gives the shortest way to `target`, if any can see it.
fn best_anchor(anchors: [Way], target: Point, fences: [Segment]) -> Int? {
  claim if result is some(best) {
    0 <= best < anchors.size and is_clear(anchors[best].end, target, fences)
  }

  claim every other in anchors {
    if is_clear(other.end, target, fences) {
      result is some(best) and length_by(anchors[best], target) <= length_by(other, target)
    }
  }

  var found: Int? = none, shortest = 0
  for i, anchor in anchors {
    length = length_by(anchor, target)
    if (found is none or length < shortest) and is_clear(anchor.end, target, fences) {
      (found, shortest) = (i, length)
    }
  }

  found
}

fn length_by(anchor: Way, target: Point) -> Int { anchor.length + distance(anchor.end, target) }

// The shortest way from the stake to `target`, however long. It's none if `target` is fenced off.
pub fn Tether.way_to(self, target: Point) -> Way? {
  claim if result is some(way) { is_laid(way, @stake, @fences) and way.end == target }

  best = try best_anchor(@anchors, target, @fences)
  @anchors[best].then(target)
}

pub fn Tether.reaches(self, target: Point) -> Bool {
  claim result == (@way_to(target) is some(way) and way.length <= @rope)

  @anchors.any(
    anchor => length_by(anchor, target) <= @rope and is_clear(anchor.end, target, @fences)
  )
}

// Whether the rope can lie along a way, which needn't be the shortest one.
pub fn Tether.allows(self, way: Way) -> Bool {
  claim result == (is_laid(way, @stake, @fences) and way.length <= @rope)

  for i in 1..way.points.size {
    if not is_clear(way.points[i - 1], way.points[i], @fences) { return false }
  }

  way.points[0] == @stake and way.length <= @rope
}

// No other way from the stake that bends at posts and avoids the fences is shorter than `way_to`'s.
pub proof fn no_way_is_shorter(tether: Tether, other: [Point]) {
  require other.size >= 2 and other[0] == tether.stake and avoids(other, tether.fences)
  require every i in 1..other.size - 1 { is_corner(other[i], tether.fences) }
  claim tether.way_to(other[other.size - 1]) is some(way) and way.length <= length_of(other)

  no_anchor_is_beaten(tether, other[..other.size - 1])
}

proof fn no_anchor_is_beaten(tether: Tether, other: [Point]) {
  require other.size >= 1 and other[0] == tether.stake and avoids(other, tether.fences)
  require every i in 1..other.size { is_corner(other[i], tether.fences) }
  claim has_way_within(tether.anchors, other[other.size - 1], length_of(other))

  if other.size > 1 { no_anchor_is_beaten(tether, other[..other.size - 1]) }
}

// Every way to a spot under a fence touches that fence, so a tuft or a tulip there is spared.
pub proof fn nothing_under_a_fence_is_reached(
  tether: Tether,
  spot: Point,
  fence: Segment,
  t: Int,
  n: Int,
) {
  require tether.fences.has(fence) and meet(Segment(spot, spot), fence, n, t, n)
  claim not tether.reaches(spot)

  prove every anchor in tether.anchors { not is_clear(anchor.end, spot, tether.fences) } by {
    a_shared_point_is_a_touch(Segment(anchor.end, spot), fence, n, t, n)
  }
}
