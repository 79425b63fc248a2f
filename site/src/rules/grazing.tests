import math { pi }
import ./garden { Garden }
import ./levels
import ./notation
import ./plan { Plan }
import ./sketches { Sketch, gardeners_plan_in }
import ./tangles { Tangle }
import ./temptation { waiting_rope, way_to_nearest_tulip }

// The angle through which a line turns, as seen from a post.
fn angle_round(post: Point, points: [Point]) -> F64 {
  var total = 0.0
  for i in 1..points.size {
    (a, b) = (points[i - 1].vector() - post.vector(), points[i].vector() - post.vector())
    total += a.cross(b).atan2(a.dot(b))
  }

  total
}

// A real rope winds round each post just as far as the goat has. If it passed over one between two
// steps, they would differ by a whole turn.
fn expect_fair_walk(plan: Plan, garden: Garden) {
  tether = plan.tether(garden)
  posts = tether.fences.flat_map(fence => [fence.from, fence.to])
  plants = garden.plants()
  start = waiting_rope(tether, way_to_nearest_tulip(tether, plants))
  var grazing = Grazing(Lawn(tether, plants), start), last_goal = copy start.end
  var walked_round = posts.map(post => angle_round(post, start.points))
  while grazing.strides_left.last() is some(stride) {
    expect stride.path.from == last_goal
    (goal, before, eaten_before) =
      (copy stride.path.to, copy grazing.rope.end, grazing.lawn.eaten.size)
    _ = grazing.step(longest_step)
    goat = grazing.rope.end
    expect is_clear(before, goat, tether.fences)
    expect grazing.lawn.eaten[eaten_before..].all(plant => distance(goat, plant.at) <= 560)
    for i, post in posts {
      walked_round[i] += angle_round(post, [before, goat])
      expect walked_round[i].is_near(angle_round(post, grazing.rope.points), pi)
    }

    if grazing.into_stride > 0 { continue }
    expect goat == goal
    last_goal = goal
  }

  // She has walked home, and nothing is left to vanish at the end.
  expect grazing.rope == start
  expect not grazing.lawn.standing.any(plant => tether.reaches(plant.at))
}

test "in each garden, she walks to all that she eats, and the rope never jumps a post" {
  level = levels.all[each(0..levels.all.size)]
  expect_fair_walk(gardeners_plan_in(level), level.garden)
}

test "among tangled fences, she does the same" (tangle: Tangle) {
  set_time_limit(120s)
  expect_fair_walk(tangle.plan(), Garden { beds: [] })
}

test "with any plan in any garden, she does the same" (seed: u64) {
  set_time_limit(120s)
  sketch = Sketch(seed)
  expect_fair_walk(sketch.plan, sketch.level.garden)
}

test "with any plan in any layout, she does the same" (seed: u64) {
  set_time_limit(120s)
  sketch = Sketch.homemade(seed)
  expect_fair_walk(sketch.plan, sketch.level.garden)
}

test "rounding a step doesn't take her through a post that she brushes" {
  (id, text) = each(
    ("walled", "8300-8500-7500-3750-1250-2750-2500-2750-2500-3750-2750-6000-2750-5250-2750"),
    ("shed", "9400-1250-4750-2750-1750-3500-2250-6250-6500-5750-6000-5000-4000-4500-3250"),
    ("avenue", "8900-7750-7250-4500-1500-3000-2750-10000-0-9000-1500-4000-1500-3250-2750"),
  )
  level = levels.find(id) else panic("there's no such garden")
  expect_fair_walk(notation.parse_plan(text, level) else panic("the plan is refused"), level.garden)
}

test "skipping to the end leaves the same lawn as watching" {
  level = levels.all[0]
  lawn = Lawn(level.opening_plan.tether(level.garden), level.garden.plants())
  var watched = Grazing(lawn, Way(level.opening_plan.stake))
  watched.walk(5000)
  expect not watched.is_done

  var skipped = copy watched
  skipped.finish()
  while not watched.is_done { watched.walk(333) }
  expect watched.lawn.standing == skipped.lawn.standing and watched.rope == skipped.rope
}
