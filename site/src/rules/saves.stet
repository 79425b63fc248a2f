// The names under which the browser keeps a garden's steps and best score, and a step's text.
import ./entry { Entry }
import ./layout { Layout, first_layout }
import ./levels { Level }
import ./notation { name_of, parse_entry, parse_layout, write_entry, write_layout }

pub fn score_key(level: Level) -> Text {
  match level.maker {
    :gardener => level.id
    :player(layout) | :friend(layout) => "{level.id}:{name_of(layout)}"
  }
}

// Undo leads from one of My Garden's layouts to another, so they share their steps.
pub fn steps_key(level: Level) -> Text {
  if level.maker is :player(_) { level.id } else { score_key(level) }
}

// A step in My Garden starts with its layout, so that the two are saved and undone together.
pub fn write_step(entry: Entry, level: Level) -> Text {
  :player(layout) = level.maker else return write_entry(entry)
  "{write_layout(layout)}:{write_entry(entry)}"
}

pub fn entry_in(step: Str, level: Level) -> Entry {
  parse_entry(if level.maker is :player(_) { step.cut(':').1 else "" } else { step }, level)
}

// Text that's damaged gives the layout that My Garden starts with.
pub fn layout_in(step: Str) -> Layout { parse_layout(step.cut(':').0) else first_layout }
