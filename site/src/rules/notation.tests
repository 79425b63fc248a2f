import random
import ./layout { bed, first_with, shed, wall }
import ./sketches { Sketch, any_layout, gardeners_plan_in }

test "a plan reads back as it was written" {
  for level in levels.all {
    expect parse_plan(write_plan(gardeners_plan_in(level)), level) == gardeners_plan_in(level)
  }
}

test "so does any plan that a player could make" (seed: u64) {
  sketch = Sketch(seed)
  expect parse_plan(write_plan(sketch.plan), sketch.level) == sketch.plan
}

test "text that's damaged, or that breaks the level's limits, is refused" {
  expect parse_plan("3000-500-500-0-0-250-0", levels.all[0]) is not none
  text = each(
    "",
    "goat",
    "borrowed:3000-500-500",
    "3000-500",
    "3000-500-500-0-0-250",
    "3001-500-500",
    "3000-500-99999999999",
    "3000-6750-3250",
    "3000-500-501",
    "3000-500-500-0-0-251-0",
    "3000-500-500-0-0-250-1",
    "3000-500-500-0-0-9000-0",
    "3000-500-500" + "-0-0-250-0".repeat(3),
  )
  expect parse_plan(text, levels.all[0]) is none
}

test "a layout is written as README.md says" {
  layout = first_with([wall(3500, 2000, 3500, 6000), shed(7000, 1000, 9000, 2500)])
  text = "2,red_emperor-5000-4000-800,wall-3500-2000-3500-6000,shed-7000-1000-9000-2500"
  expect write_layout(layout) == text
  expect parse_layout(text) == layout
  expect parse_layout(
    "2,red_emperor-5000-4000-800,wall-3500-6000-3500-2000,shed-9000-1000-7000-2500"
  ) == layout

  // Links and saves hold these names, so they mustn't change.
  expect Variety.all.map(it => it.name).join(" ")
    == "red_emperor golden_parade queen_of_night pink_diamond white_dream ballerina"
}

test "any layout reads back as it was written" (seed: u64) {
  expect parse_layout(write_layout(any_layout(seed))) == any_layout(seed)
}

// If a name reads back as its own layout, then no other layout can have it.
test "a layout's name gives all that's in it, and ignores only the order" (seed: u64) {
  var rng = random.new(seed), shuffled = any_layout(seed)
  name = name_of(shuffled)
  rng.shuffle(edit shuffled.things)
  expect name_of(shuffled) == name

  named = parse_layout(name) else panic("a name should be a layout")
  expect named.fence_allowance == shuffled.fence_allowance
  for thing in named.things + shuffled.things {
    expect named.things.count(it => it == thing) == shuffled.things.count(it => it == thing)
  }
}

test "a layout that's damaged, or that breaks the limits, is refused" {
  text = each(
    "",
    "2",
    "2,",
    "9,ballerina-5000-4000-800",
    "-1,ballerina-5000-4000-800",
    "2,daisy-5000-4000-800",
    "2,ballerina-5000-4000",
    "2,ballerina-5000-4000-800-800",
    "2,ballerina-5000-4000-99999999999",
    "2,ballerina-5000-4000-800,",
    "2,ballerina-5000-4000-800,wall-0-0-250",
    "2,ballerina-5000-4000-800,shed-0-0-0-0",
    "2,ballerina-5000-4000-800,ballerina-5000-4000-800",
    "2,wall-0-0-250-0",
  )
  expect parse_layout(text) is none
}
