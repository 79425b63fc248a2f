// Proofs that the hedge keeps the goat in, and that the shed keeps her out.
import ./garden { Garden, Rectangle, hedge, is_in_the_open }
import ./geometry { Point, Segment, is_clear }
import ./plan { Plan }
import ./way { avoids }

// Every bend and the end of any way that the rope can take are in the open.
pub proof fn the_rope_stays_in_the_open(plan: Plan, garden: Garden, rope: [Point]) {
  require garden.is_grass(plan.stake)
  require rope.size >= 1 and rope[0] == plan.stake and avoids(rope, plan.tether(garden).fences)
  claim every point in rope { is_in_the_open(point, garden) }

  if rope.size > 1 {
    (last, fences) = (rope.size - 1, plan.tether(garden).fences)
    the_rope_stays_in_the_open(plan, garden, rope[..last])
    (from, to) = (rope[last - 1], rope[last])
    no_leg_gets_out(from, to, hedge, fences)

    // A leg into the shed would be a leg out of it, taken backward.
    if garden.shed is some(shed) and shed.holds(to) {
      is_clear_both_ways(from, to, fences)
      no_leg_gets_out(to, from, shed, fences)
    }
  }
}

proof fn is_clear_both_ways(from: Point, to: Point, fences: [Segment]) {
  require is_clear(from, to, fences)
  claim is_clear(to, from, fences)
}

proof fn no_leg_gets_out(from: Point, to: Point, pen: Rectangle, fences: [Segment]) {
  require every side in pen.sides() { fences.has(side) }
  require pen.holds(from) and is_clear(from, to, fences)
  claim pen.left < to.x < pen.right and pen.top < to.y < pen.bottom

  (x, y) = (to.x - from.x, to.y - from.y)
  (left, right) = (pen.left - from.x, pen.right - from.x)
  (top, bottom) = (pen.top - from.y, pen.bottom - from.y)
  ends_between(x, y, left, right, top, bottom)
  ends_between(y, x, top, bottom, left, right)
}

// Whether a leg from (0, 0) to (x, y) misses the side from (at, first) to (at, last), by never
// getting as far as `at` or by passing both of the side's ends on the same hand.
spec fn misses(x: Int, y: Int, at: Int, first: Int, last: Int) -> Bool {
  at < min(0, x)
    or at > max(0, x)
    or (x * first < y * at and x * last < y * at)
    or (x * first > y * at and x * last > y * at)
}

proof fn ends_between(x: Int, y: Int, left: Int, right: Int, top: Int, bottom: Int) {
  require left <= 0 <= right and top <= 0 <= bottom
  require misses(x, y, left, top, bottom) and misses(x, y, right, top, bottom)
  require misses(y, x, top, left, right) and misses(y, x, bottom, left, right)
  claim left < x < right
}
