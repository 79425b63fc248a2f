// The player's edits to My Garden's layout.
import ./changes
import ./ending { Ending }
import ./game
import ./messages
import ./rules/digging { Digging, Handle, Tool, handle_at }
import ./rules/geometry { Point }
import ./rules/layout { Flaw, Layout, Thing }
import ./saves

// This is what the next press adds. With none, a press picks something up.
pub var tool: Tool? = none
pub var held: Digging? = none
var selected: Int? = none
pub var flaw: Flaw? = none
var hovered: Handle? = none

pub live draft = @held?.draft else saves.my_layout
pub live handle: Handle? = if @held is some(held) { held.handle } else { @hovered }
pub live is_holding = @held is not none
pub live can_grab = @handle is not none
pub live has_selection = @selected is not none

// Another tab may have just removed it.
pub live selection: Thing? = if @selected is some(index) {
  saves.my_layout.things.get(index)
} else {
  none
}

pub fn choose(next: Tool) {
  was_chosen = @tool == next
  end(:moved_on)
  messages.dismiss()
  if not was_chosen { @tool = next }
}

pub fn press(point: Point, leeway: F64) {
  @held = none
  @flaw = none
  if @tool is some(tool) {
    @held = Digging.add(saves.my_layout, tool, point)
  } else if handle_at(saves.my_layout, point, leeway, selected: @selected) is some(handle) {
    @held = Digging.grab(saves.my_layout, handle, point, leeway)
    @selected = handle.index
  } else {
    @selected = none
  }

  move_to(point, leeway)
}

pub fn move_to(point: Point, leeway: F64) {
  if edit @held is some(held) {
    held.drag_to(point, game.plan)
    @flaw = held.flaw
  } else if @tool is none {
    @hovered = handle_at(saves.my_layout, point, leeway, selected: @selected)
  }
}

// If a new thing is refused, its tool stays in hand for another try.
pub fn release() {
  ended = @held.take() else return
  changes.lay_out(ended.draft)
  if ended.handle.index < ended.draft.things.size {
    @selected = ended.handle.index
    @tool = none
  }
}

pub fn end(ending: Ending) {
  @hovered = none
  if ending.drag { @held = none }
  if ending.objection { @flaw = none }
  if ending.choices {
    @selected = none
    @tool = none
  }
}

fn propose(next: Layout) {
  @held = none
  messages.dismiss()
  @flaw = next.flaw_under(game.plan)
  if @flaw is none { changes.lay_out(next) }
}

pub fn set_allowance(fence_allowance: Int) {
  propose(Layout { ..saves.my_layout, fence_allowance })
}

pub fn change_selected(thing: Thing) {
  index = @selected else return
  propose(saves.my_layout.with_thing(index, thing))
}

pub fn remove_selected() {
  var next = copy saves.my_layout
  _ = next.things.remove(@selected else return)
  propose(next)
  if @flaw is none { end(:moved_on) }
}
