import math { pi }
import ./garden { Garden }
import ./levels
import ./plan { Plan }
import ./tangles { Tangle }
import ./temptation { waiting_rope, way_to_nearest_tulip }

// The angle through which a line turns, as seen from a post.
fn angle_round(post: Point, points: [Point]) -> F64 {
  var total = 0.0
  for i in 1..points.size {
    (a, b) = (points[i - 1].vector() - post.vector(), points[i].vector() - post.vector())
    total += a.cross(b).atan2(a.dot(b))
  }

  total
}

// A real rope winds round each post just as far as the goat has. If it passed over one between two
// steps, they would differ by a whole turn.
fn expect_fair_walk(plan: Plan, garden: Garden) {
  tether = plan.tether(garden)
  posts = tether.fences.flat_map(fence => [fence.from, fence.to])
  plants = garden.plants()
  start = waiting_rope(tether, way_to_nearest_tulip(tether, plants))
  var grazing = Grazing(Lawn(tether, plants), start), trail = copy start.points
  while grazing.strides_left.last() is some(stride) {
    expect stride.path.from == trail.last()
    goal = copy stride.path.to
    _ = grazing.step(longest_step)
    if grazing.into_stride > 0 { continue }
    expect grazing.rope.end == goal
    trail.push(goal)
    for post in posts {
      expect angle_round(post, trail).is_near(angle_round(post, grazing.rope.points), pi)
    }
  }

  // She has walked home, and nothing is left to vanish at the end.
  expect grazing.rope == start
  expect not grazing.lawn.standing.any(plant => tether.reaches(plant.at))
}

test "in each garden, she walks to all that she eats, and the rope never jumps a post" {
  level = levels.all[each(0..levels.all.size)]
  expect_fair_walk(level.gardeners_plan, level.garden)
}

test "among tangled fences, she does the same" (tangle: Tangle) {
  set_time_limit(120s)
  expect_fair_walk(tangle.plan(), Garden { beds: [] })
}

test "skipping to the end leaves the same lawn as watching" {
  level = levels.all[0]
  lawn = Lawn(level.opening_plan.tether(level.garden), level.garden.plants())
  var watched = Grazing(lawn, Way(level.opening_plan.stake))
  watched.walk(5000)
  expect not watched.is_done

  var skipped = copy watched
  skipped.finish()
  while not watched.is_done { watched.walk(333) }
  expect watched.lawn.standing == skipped.lawn.standing and watched.rope == skipped.rope
}
