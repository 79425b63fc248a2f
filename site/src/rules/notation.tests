import ./sketches { Sketch }

test "a plan reads back as it was written" {
  for level in levels.all {
    expect parse(write(level.gardeners_plan), level) == level.gardeners_plan
  }
}

test "so does any plan that a player could make" (seed: u64) {
  sketch = Sketch(seed)
  expect parse(write(sketch.plan), sketch.level) == sketch.plan
}

test "a saved plan reads back as borrowed just if it was" (seed: u64, is_borrowed: Bool) {
  sketch = Sketch(seed)
  saved = Entry { plan: sketch.plan, is_borrowed }
  expect parse_entry(write_entry(saved), sketch.level) == saved
}

test "a plan saved by an earlier version is the player's own, and so is a damaged one's stand-in" {
  cottage = levels.all[0]
  expect parse_entry(write(cottage.gardeners_plan), cottage)
    == Entry { plan: cottage.gardeners_plan }
  expect parse_entry(each("?", "borrowed:?"), cottage) == Entry { plan: cottage.opening_plan }
}

test "text that's damaged, or that breaks the level's limits, is refused" {
  expect parse("3000-500-500-0-0-250-0", levels.all[0]) is not none
  text = each(
    "",
    "goat",
    "borrowed:3000-500-500",
    "3000-500",
    "3000-500-500-0-0-250",
    "3001-500-500",
    "3000-500-99999999999",
    "3000-6750-3250",
    "3000-500-501",
    "3000-500-500-0-0-251-0",
    "3000-500-500-0-0-250-1",
    "3000-500-500-0-0-9000-0",
    "3000-500-500" + "-0-0-250-0".repeat(3),
  )
  expect parse(text, levels.all[0]) is none
}
