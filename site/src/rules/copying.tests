import ./layout { first_layout }
import ./plan { Plan }
import ./sketches { Sketch, any_layout }

fn garden_with(layout: Layout, entry: Entry) -> History {
  History(write_step(entry, my_garden(layout)))
}

test "a copy reads back as it was made, and one Undo takes it back" (seed: u64, is_borrowed: Bool) {
  (layout, entry) = (any_layout(seed), Entry { plan: Sketch.homemade(seed).plan, is_borrowed })
  before = garden_with(any_layout(~seed), Entry { plan: Sketch.homemade(~seed).plan })
  var mine = copy before
  expect copy_into(edit mine, layout, entry)
  expect layout_in(mine.current) == layout and entry_in(mine.current, my_garden(layout)) == entry
  mine.undo()
  expect mine.current == before.current and mine.earlier.is_empty()
}

test "the same things in another order, with the same plan, make a step only to own it" (
  seed: u64,
  was_borrowed: Bool,
  is_borrowed: Bool,
) {
  (layout, plan) = (any_layout(seed), Sketch.homemade(seed).plan)
  var mine = garden_with(layout, Entry { plan, is_borrowed: was_borrowed })
  mine.adopt("a step to redo", false)
  mine.undo()
  before = copy mine
  reordered = Layout { ..layout, things: layout.things.reversed() }
  is_step = copy_into(edit mine, reordered, Entry { plan, is_borrowed })
  if was_borrowed and not is_borrowed {
    expect is_step and entry_in(mine.current, my_garden(layout)) == Entry { plan }
    expect mine.earlier == [before.current]
  } else {
    expect not is_step and mine == before
  }
}

test "another allowance or another rope is enough to make a step" {
  plan = first_layout.opening_plan()
  (fence_allowance, rope) = each((3, 2000), (2, 2100))
  var mine = garden_with(first_layout, Entry { plan })
  layout = Layout { ..first_layout, fence_allowance }
  expect copy_into(edit mine, layout, Entry { plan: Plan { ..plan, rope } })
  expect mine.earlier.size == 1
}

test "a damaged step counts as the garden that it shows" {
  var mine = History("?")
  expect not copy_into(edit mine, first_layout, Entry { plan: first_layout.opening_plan() })
}
