// The lines under the garden, which say what a drag would do or why it didn't. Every message goes
// here too, where there's room kept for it.
import notices { Notices }
import ./controls
import ./editor
import ./landscaper
import ./messages
import ./pasture
import ./staging

pub view Hint() {
  <div class="lines">
    <p class="hint" role="status">
      if messages.current is some(message) {
        <b class="message" class.objection={message.is_error}>{message.text}</b>
      } else if controls.is_laying_out {
        <span class.objection={landscaper.flaw is not none}>
          {landscaper.flaw?.message else @layout_advice}
        </span>
      } else if pasture.phase == :planning {
        <span class.objection={editor.objection is not none}>
          {editor.objection?.message else @advice}
        </span>
      }
    </p>
    <Notices class="notices"/>
    <Notices status class="notices"/>
  </div>

  // This is the tape's label, for someone who can't see the picture.
  <p id="measure" class="sr-only" role="status">
    if staging.measure?.reading() is some(length) { "This spot takes {length} of rope." }
  </p>
}

live advice: Literal = match editor.grip {
  some(:stake) => "Drag the stake to move it."
  some(:post(_, _)) =>
    "Drag this post to swing the fence. To join it, draw another fence toward it."
  some(:fence(_)) => "Drag this fence to move it, or click to select it."
  _ if editor.selected is not none => "Remove the selected fence, or click the grass to leave it."
  _ if editor.is_dragging => "A fence can be up to 2 m long."
  _ if editor.fences_left == 0 => "Drag the stake, a fence or a post to move it."
  _ => "Drag across the grass to draw a fence, or click it to set the stake there."
}

live layout_advice: Literal = match landscaper.tool {
  some(:bed) => "Click where the bed should go."
  some(:wall) => "Drag from one end of the wall to the other. It can be up to 6 m long."
  some(:shed) => "Drag from one corner of the shed to the opposite one."
  _ if landscaper.handle?.opposite is not none => "Drag this to reshape it."
  _ => "Drag a bed, a wall or the shed to move it, or click it to change or remove it."
}
