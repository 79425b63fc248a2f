import ./garden { Garden }
import ./geometry { line }
import ./levels
import ./plan { Plan }
import ./sketches { Sketch, gardeners_plan_in }
import ./tangles { Tangle }

test "the arc past a corner has the rope that's left" {
  fans = fans_of(Tether(Point(0, 0), 7000, [line(4000, -3000, 4000, 9000)]))
  expect fans.last()?.radius == 7000.0
  past_corner = fans[..fans.size - 1]
  expect past_corner.size > 0
  expect past_corner.all(fan => fan.turns == 1 and fan.radius.is_near(2000.0, 5.0))
}

fn covers(fan: Fan, spot: Vec2<F64>) -> Bool {
  if (spot - fan.center).length() > fan.radius + 100.0 { return false }
  var is_inside = false
  for i, a in fan.outline {
    b = fan.outline[(i + 1) % fan.outline.size]
    if (a.y > spot.y) != (b.y > spot.y)
        and spot.x < a.x + (b.x - a.x) * (spot.y - a.y) / (b.y - a.y) {
      is_inside = not is_inside
    }
  }

  is_inside
}

// Two fans meet at a seam as wide as a post, so a plant counts as shaded if it's within 5 mm of
// one.
fn expect_true_shading(plan: Plan, garden: Garden) {
  tether = plan.tether(garden)
  fans = fans_of(tether)
  nudges = [vec2(0.0, 0.0), vec2(5.0, 0.0), vec2(-5.0, 0.0), vec2(0.0, 5.0), vec2(0.0, -5.0)]
  for plant in garden.plants() {
    spot = plant.at.vector()
    length = tether.way_to(plant.at)?.length else Int.max_value()
    if length <= plan.rope - 10 {
      expect nudges.any(nudge => fans.any(fan => covers(fan, spot + nudge)))
    } else if length > plan.rope and tether.fences.all(fence => fence.distance_to(plant.at) > 1.0) {
      expect not fans.any(fan => covers(fan, spot))
    }
  }
}

test "in each garden, what's shaded is what she can reach" {
  level = levels.all[each(0..levels.all.size)]
  expect_true_shading(gardeners_plan_in(level), level.garden)
}

test "among tangled fences, what's shaded is what she can reach" (tangle: Tangle) {
  set_time_limit(120s)
  expect_true_shading(tangle.plan(), Garden { beds: [] })
}

test "with any plan in any garden, what's shaded is what she can reach" (seed: u64) {
  set_time_limit(120s)
  sketch = Sketch(seed)
  expect_true_shading(sketch.plan, sketch.level.garden)
}

test "with any plan in any layout, what's shaded is what she can reach" (seed: u64) {
  set_time_limit(120s)
  sketch = Sketch.homemade(seed)
  expect_true_shading(sketch.plan, sketch.level.garden)
}
