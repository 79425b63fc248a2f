import ./entry { Entry }
import ./layout { Layout, first_layout }
import ./plan { Plan }
import ./sketches { Sketch, any_layout }
import ./step { entry_in }

fn garden_with(layout: Layout, entry: Entry) -> History { History(Step { layout, entry }.write()) }

fn copy_into(edit mine: History, layout: Layout, entry: Entry) -> Bool {
  receive(edit mine, my_garden(first_layout), Step { layout, entry })
}

test "a copy reads back as it was made, and one Undo takes it back" (seed: u64, is_borrowed: Bool) {
  (layout, entry) = (any_layout(seed), Entry { plan: Sketch.homemade(seed).plan, is_borrowed })
  before = garden_with(any_layout(~seed), Entry { plan: Sketch.homemade(~seed).plan })
  var mine = copy before
  expect copy_into(edit mine, layout, entry)
  expect layout_in(mine.current) == layout and entry_in(mine.current, my_garden(layout)) == entry
  mine.undo()
  expect mine.current == before.current and mine.earlier.is_empty()
}

test "the same things in another order, with the same plan, make a step only to own it" (
  seed: u64,
  was_borrowed: Bool,
  is_borrowed: Bool,
) {
  (layout, plan) = (any_layout(seed), Sketch.homemade(seed).plan)
  var mine = garden_with(layout, Entry { plan, is_borrowed: was_borrowed })
  mine.adopt("a step to redo", false)
  mine.undo()
  before = copy mine
  reordered = Layout { ..layout, things: layout.things.reversed() }
  is_step = copy_into(edit mine, reordered, Entry { plan, is_borrowed })
  if was_borrowed and not is_borrowed {
    expect is_step and entry_in(mine.current, my_garden(layout)) == Entry { plan }
    expect mine.earlier == [before.current]
  } else {
    expect not is_step and mine == before
  }
}

test "another allowance or another rope is enough to make a step" {
  plan = first_layout.opening_plan()
  (fence_allowance, rope) = each((3, 2000), (2, 2100))
  var mine = garden_with(first_layout, Entry { plan })
  layout = Layout { ..first_layout, fence_allowance }
  expect copy_into(edit mine, layout, Entry { plan: Plan { ..plan, rope } })
  expect mine.earlier.size == 1
}

test "a damaged step counts as the garden that it shows" {
  var mine = History("?")
  expect not copy_into(edit mine, first_layout, Entry { plan: first_layout.opening_plan() })
}

test "a borrowed plan makes a step unless it's the one that's there, whoever's that is" {
  (cottage, is_borrowed) = (levels.all[0], each(false, true))
  before = History(Step(cottage, Entry { plan: cottage.opening_plan, is_borrowed }).write())
  var history = copy before
  expect not receive(edit history, cottage, Step(cottage, Entry.borrowed(cottage.opening_plan)))
  expect history == before

  other = Step(cottage, Entry.borrowed(Plan { ..cottage.opening_plan, rope: 2100 }))
  expect receive(edit history, cottage, other)
  expect Step.parse(history.current, cottage) == other and history.earlier == [before.current]
}
