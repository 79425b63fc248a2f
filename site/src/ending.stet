// The four ways to interrupt the player, and what each of them ends. The columns are:
// - pointing: the ring round the peg that's pointed at
// - drag: a drag on the picture, which is dropped and changes nothing
// - slide: the same for a finger on the rope's slider
// - objection: the reason why the last edit was refused
// - choices: what's selected, the tool in hand, and a run of changes to the rope
// All four also forget what a press would pick up, until the pointer next moves.
pub table Ending | pointing: Bool | drag: Bool | slide: Bool | objection: Bool | choices: Bool {
  // A drag may go outside the picture.
  pointer_left   | true           | false      | false       | false           | false

  // The focus may be on its way to the slider, or to the Remove button.
  focus_left     | true           | true       | false       | false           | false

  // A second finger has landed, or the browser has taken the first one to scroll.
  touch_canceled | true           | true       | true        | true            | false

  // This is Escape, another edit in any tab, or going on to lay out, graze or change garden. If a
  // drag outlasted an edit, letting go would bring back an older plan.
  moved_on       | false          | true       | true        | true            | true
}
