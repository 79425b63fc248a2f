import math { tau }
import vectors { Vec2, vec2 }
import ./geometry { line }

test "in the open, she reaches a circle, to the millimeter" {
  tether = Tether(Point(0, 0), 5000, [])
  expect tether.reaches(Point(3000, 4000))
  expect not tether.reaches(Point(3000, 4001))
}

test "the rope goes round the nearer end of a fence" {
  tether = Tether(Point(0, 0), 10_000, [line(4000, -3000, 4000, 5000)])
  way = tether.way_to(Point(8000, 0)) else panic("there's a way round")
  expect way.points.size == 3 and way.points[1].y == -3001

  // That's two sides of 5 m, and a little for the post.
  expect way.length == 10_002
  expect not tether.reaches(Point(8000, 0)) and tether.reaches(Point(7990, 0))
}

test "the rope doesn't slip through a joint" {
  corner = [line(1000, 0, 0, 3000), line(1000, 0, 0, -3000)]
  in_line = [line(1000, 0, 1000, 3000), line(1000, 0, 1000, -3000)]
  expect not Tether(Point(0, 0), 5000, each(corner, in_line)).reaches(Point(2000, 0))
}

test "nothing outside a pen can be reached" {
  pen = [line(-900, -900, 900, -900), line(900, -900, 0, 900), line(0, 900, -900, -900)]
  expect Tether(Point(0, 0), 50_000, pen).way_to(Point(0, 1000)) is none
}

// The model works in floats, and lets a rope bend anywhere on a tiny ring round each post.
fn model_is_blocked(a: Vec2<F64>, b: Vec2<F64>, fences: [Segment]) -> Bool {
  fences.any(fence => {
    start = fence.from.vector()
    along = fence.to.vector() - start
    slant = (b - a).cross(along)
    (on_rope, on_fence) = ((start - a).cross(along) / slant, (start - a).cross(b - a) / slant)
    0.0 <= on_rope <= 1.0 and -1e-9 <= on_fence <= 1.0 + 1e-9
  })
}

fn model_length(stake: Point, target: Point, fences: [Segment]) -> F64 {
  var spots: List<Vec2<F64>> = [stake.vector(), target.vector()]
  for fence in fences {
    for n in 0..7 {
      angle = 0.1 + tau * F64(n) / 7.0
      offset = vec2(angle.cos(), angle.sin()) * 0.01
      spots.extend([fence.from.vector() + offset, fence.to.vector() + offset])
    }
  }

  var lengths = List.filled(spots.size, F64.infinity()), open = List.filled_by(spots.size, i => i)
  lengths[0] = 0.0
  while open.min_by(i => lengths[i]) is some(near) {
    open.retain(i => i != near)
    for far in open {
      if model_is_blocked(spots[near], spots[far], fences) { continue }
      lengths[far] = min(lengths[far], lengths[near] + (spots[far] - spots[near]).length())
    }
  }

  lengths[1]
}

// With so few places for posts, fences often meet, cross and line up.
type Place = Int where 0 <= it < 25

fn post_at(place: Place) -> Point { Point(place % 5 * 1000, place / 5 * 1000) }

test "the shortest way is the model's, and at most 5 mm longer for each bend" (
  ends: [(Place, Place); 6],
  from: Place,
  to: Place,
) {
  fences = ends.filter(((a, b)) => a != b).map(((a, b)) => Segment(post_at(a), post_at(b)))
  stake = Point(post_at(from).x + 130, post_at(from).y + 570)
  target = Point(post_at(to).x - 130, post_at(to).y - 570)
  expected = model_length(stake, target, fences)
  match Tether(stake, 0, fences).way_to(target) {
    some(way) => expect -0.1 <= F64(way.length) - expected <= F64(1 + 5 * (way.points.size - 2))
    none => expect not expected.is_finite()
  }
}
