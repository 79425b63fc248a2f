import ./plan { Plan }
import ./sketches { Sketch, gardeners_plan_in }

test "a step in My Garden reads back with its layout" (seed: u64) {
  sketch = Sketch.homemade(seed)
  step = Step(sketch.level, Entry { plan: sketch.plan })
  expect my_garden(layout_in(step.write())) == sketch.level
  expect entry_in(step.write(), sketch.level) == Entry { plan: sketch.plan }
  expect Step.parse(step.write(), my_garden(first_layout)) == step
}

test "a saved plan reads back as borrowed just if it was" (seed: u64, is_borrowed: Bool) {
  sketch = Sketch(seed)
  saved = Entry { plan: sketch.plan, is_borrowed }
  expect parse_entry(write_entry(saved), sketch.level) == saved
}

test "a plan saved by an earlier version is the player's own, and so is a damaged one's stand-in" {
  cottage = levels.all[0]
  expect parse_entry(write_plan(gardeners_plan_in(cottage)), cottage)
    == Entry { plan: gardeners_plan_in(cottage) }
  expect parse_entry(each("?", "borrowed:?"), cottage) == Entry { plan: cottage.opening_plan }
}

test "a step is allowed only in its own kind of garden, and within the limits there" {
  (cottage, mine) = (levels.all[0], my_garden(first_layout))
  for (level, other) in [(cottage, mine), (mine, cottage)] {
    step = Step(level, Entry { plan: level.opening_plan })
    expect step.is_allowed_in(level) and not step.is_allowed_in(other)
    in_bed = Plan { ..level.opening_plan, stake: level.garden.beds[0].spine.from }
    expect not Step(level, Entry { plan: in_bed }).is_allowed_in(level)
  }

  too_many_fences = Layout { ..first_layout, fence_allowance: 9 }
  expect not Step {
    layout: too_many_fences,
    entry: Entry { plan: mine.opening_plan },
  }.is_allowed_in(mine)
}
