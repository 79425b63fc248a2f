// The names under which the browser keeps a garden's steps and best score.
import ./layout { Layout, are_alike, is_sound }
import ./levels { Level }
import ./notation { a_name_has_one_layout, name_of }

pub fn score_key(level: Level) -> Text {
  if level.layout() is some(layout) { "{level.id()}:{name_of(layout)}" } else { level.id() }
}

// Undo leads from one of My Garden's layouts to another, so they share their steps.
pub fn steps_key(level: Level) -> Text {
  if level.kind is :mine(_) { level.id() } else { score_key(level) }
}

// This doesn't ask Level.layout, so that a slip there can't change the code and its claim together.
spec fn is_laid_out_as(level: Level, layout: Layout) -> Bool {
  level.kind == :mine(layout) or (level.kind is :friends(sent, _) and sent == layout)
}

// Two gardens share a best score only if they have the same id, and the same allowance and things.
pub proof fn a_score_keeps_to_its_layout(a: Level, b: Level, first: Layout, second: Layout) {
  require is_laid_out_as(a, first) and is_sound(first)
  require is_laid_out_as(b, second) and is_sound(second)
  claim if score_key(a) == score_key(b) { a.id() == b.id() and are_alike(first, second) }

  joined_parts_match(a.id(), name_of(first), ':', b.id(), name_of(second))
  a_name_has_one_layout(first, second)
}

// No link's garden has My Garden's id, and so none is saved where My Garden is.
pub proof fn others_keep_out_of_my_garden(other: Level, mine: Level) {
  require mine.id() == "mine" and other.id() != "mine" and not other.id().has(':')
  claim steps_key(other) != steps_key(mine) and score_key(other) != score_key(mine)
}
