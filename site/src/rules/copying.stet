// Copying a friend's layout, and the plan that the player has there, into My Garden's steps.
import ./drafts { Drafts }
import ./entry { Entry }
import ./homemade { my_garden }
import ./layout { Layout }
import ./notation { name_of }
import ./saves { entry_in, layout_in, write_step }

// A borrowed plan stays borrowed, or a copy would be a way to score with it. Returns false if My
// Garden already has this layout and this plan, whoever's that is.
pub fn copy_into(edit mine: Drafts, layout: Layout, entry: Entry) -> Bool {
  saved = layout_in(mine.current)
  has_plan = entry_in(mine.current, my_garden(saved)).plan == entry.plan
  if has_plan and name_of(saved) == name_of(layout) { return false }
  mine.adopt(write_step(entry, my_garden(layout)), false)
  true
}
