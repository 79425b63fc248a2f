// A step that arrives from elsewhere: the gardener's plan, a link's, or a copy of a friend's
// garden.
import ./history { History, undone }
import ./homemade { my_garden }
import ./layout { are_alike, is_sound }
import ./levels { Level }
import ./notation { a_name_has_one_layout }
import ./step { Step, a_step_keeps_its_mark, layout_in }

// Returns false if the garden already has this layout and this plan, unless the step makes that the
// player's own. A borrowed plan stays borrowed, or a copy would be a way to score with it.
pub fn receive(edit history: History, level: Level, next: Step) -> Bool {
  require (level.kind is :mine(_)) == (next.layout is not none)

  spec had = Step.parse(old history.current, level)
  spec had_plan = had.entry.plan == next.entry.plan
  claim if had.layout == next.layout and had_plan {
    result == (had.entry.is_borrowed and not next.entry.is_borrowed)
  }

  claim if not result { identical(history, old history) and had_plan }
  claim if not result and next.layout is some(layout) and is_sound(layout) {
    are_alike(layout_in(old history.current), layout)
  }

  claim if result { history.current == next.write() }

  // However it goes, a plan of the player's own counts afterward.
  claim if not next.entry.is_borrowed and Step.parse(history.current, level) returns after {
    not after.entry.is_borrowed
  }

  // One Undo gives back the old step, and all those before it unless there were already 200.
  claim if result { undone(history).current == old history.current }
  claim if result and old history.earlier.size < 200 {
    undone(history).earlier == old history.earlier
  }

  saved = Step.parse(history.current, level)
  proof if saved.layout is some(before) and next.layout is some(layout) and is_sound(layout) {
    a_name_has_one_layout(before, layout)
  }

  if not saved.is_changed_by(next) { return false }
  history.adopt(next.write(), false)
  proof if next.layout is some(layout) {
    a_step_keeps_its_mark(next.entry, my_garden(layout), my_garden(layout_in(history.current)))
  } else {
    a_step_keeps_its_mark(next.entry, level, level)
  }

  true
}
