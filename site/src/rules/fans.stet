// The goat's reach as shapes to shade: a circle round the stake, and a smaller arc past each
// corner, each cut short by the fences.
import math { pi, tau }
import vectors { Vec2, vec2 }
import ./geometry { Point, Segment, distance }
import ./tether { Tether }
import ./way { Way }

// These are the widest and the narrowest angles between two rays, in radians.
const coarse_step = 0.025
const fine_step = 0.0002

// Fences are stretched by this fraction, or rounding would let a ray through the joint between two.
const overlap = 1e-9

// `outline` is a polygon that starts at the center. `turns` is how many posts the rope has rounded.
pub data Fan { center: Vec2<F64>, radius: F64, turns: Int, outline: List<Vec2<F64>> }

data Ray { angle: F64, end: Vec2<F64>, stopped_by: Int? }

// The smallest come first, so that painting them in order leaves the largest on top.
pub fn fans_of(tether: Tether) -> List<Fan> {
  var fans = List<Fan>(), centers = Set<Point>()
  for anchor in tether.anchors.sorted_by(way => -way.length) {
    if anchor.length >= tether.rope or centers.has(anchor.end) { continue }
    centers.add(anchor.end)
    fans.push(fan_from(anchor, tether))
  }

  fans
}

fn fan_from(anchor: Way, tether: Tether) -> Fan {
  center = anchor.end.vector()
  radius = F64(tether.rope - anchor.length)
  var fan = Fan { center, radius, turns: posts_rounded(anchor), outline: [center] }
  (first, last) = swing_from(anchor, tether.fences)
  rays = fan.angles(first, last, tether.fences).map(angle => fan.cast(angle, tether.fences))
  for i, ray in rays {
    if i > 0 { fan.trace_between(rays[i - 1], ray, tether.fences) }
    fan.outline.push(ray.end)
  }

  fan
}

fn are_at_one_post(a: Point, b: Point) -> Bool { distance(a, b) <= 3 }

fn posts_rounded(anchor: Way) -> Int {
  anchor.legs().count(leg => not are_at_one_post(leg.from, leg.to))
}

// The angles between which a taut rope leaves an anchor. At a corner it swings from straight on
// until it meets the post, and there the post's next corner takes over.
fn swing_from(anchor: Way, fences: [Segment]) -> (F64, F64) {
  leg = anchor.legs().last() else return (0.0, tau)
  posts = fences.flat_map(fence => [fence.from, fence.to])
  post = posts.min_by(it => distance(it, leg.to)) else panic("a rope only bends at a post")
  straight_on = angle_of(leg.to.vector() - leg.from.vector())
  turn = (angle_of(post.vector() - leg.to.vector()) - straight_on + pi).floor_mod(tau) - pi
  (straight_on + min(turn, 0.0), straight_on + max(turn, 0.0))
}

fn angle_of(direction: Vec2<F64>) -> F64 { direction.y.atan2(direction.x) }

// Besides the evenly spaced rays, one is aimed at each fence, so that none falls between two.
fn Fan.angles(self, first: F64, last: F64, fences: [Segment]) -> List<F64> {
  steps = ((last - first) / coarse_step).ceil().to_int_clamped(1)
  var angles = List.filled_by(steps + 1, i => first + (last - first) * F64(i) / F64(steps))
  for fence in fences {
    angle = first + (angle_of(fence.along(0.5) - @center) - first).floor_mod(tau)
    if angle < last { angles.push(angle) }
  }

  angles.sorted()
}

fn Fan.cast(self, angle: F64, fences: [Segment]) -> Ray {
  direction = vec2(angle.cos(), angle.sin())
  var length = @radius, stopped_by: Int? = none
  for i, fence in fences {
    offset = fence.from.vector() - @center
    run = fence.to.vector() - fence.from.vector()
    slant = direction.cross(run)
    (along_ray, along_fence) = (offset.cross(run) / slant, offset.cross(direction) / slant)
    if 0.0 <= along_ray < length and -overlap <= along_fence <= 1.0 + overlap {
      (length, stopped_by) = (along_ray, i)
    }
  }

  Ray { angle, end: @center + direction * length, stopped_by }
}

// If two rays end on different things, the outline has a corner between them. This closes in on it.
fn Fan.trace_between(edit self, before: Ray, after: Ray, fences: [Segment]) {
  if before.stopped_by == after.stopped_by or after.angle - before.angle < fine_step { return }
  middle = @cast((before.angle + after.angle) / 2.0, fences)
  @trace_between(before, middle, fences)
  @outline.push(middle.end)
  @trace_between(middle, after, fences)
}
