import ./homemade { my_garden }
import ./sketches { Sketch, gardeners_plan_in }

test "a step in My Garden reads back with its layout" (seed: u64) {
  sketch = Sketch.homemade(seed)
  step = write_step(Entry { plan: sketch.plan }, sketch.level)
  expect my_garden(layout_in(step)) == sketch.level
  expect entry_in(step, sketch.level) == Entry { plan: sketch.plan }
}

test "a saved plan reads back as borrowed just if it was" (seed: u64, is_borrowed: Bool) {
  sketch = Sketch(seed)
  saved = Entry { plan: sketch.plan, is_borrowed }
  expect parse_entry(write_entry(saved), sketch.level) == saved
}

test "a plan saved by an earlier version is the player's own, and so is a damaged one's stand-in" {
  cottage = levels.all[0]
  expect parse_entry(write_plan(gardeners_plan_in(cottage)), cottage)
    == Entry { plan: gardeners_plan_in(cottage) }
  expect parse_entry(each("?", "borrowed:?"), cottage) == Entry { plan: cottage.opening_plan }
}
