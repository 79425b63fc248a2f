import ./homemade { my_garden }
import ./sketches { Sketch }

test "a step in My Garden reads back with its layout" (seed: u64) {
  sketch = Sketch.homemade(seed)
  step = write_step(Entry { plan: sketch.plan }, sketch.level)
  expect my_garden(layout_in(step)) == sketch.level
  expect entry_in(step, sketch.level) == Entry { plan: sketch.plan }
}
