// The controls for making a plan.
import icons { Icon }
import ./controls
import ./editor
import ./game
import ./pasture
import ./slider { Slider }
import ./survey
import ./words { in_meters, no_score }

pub view Planner() {
  <div>
    <Warning/>
    <p id="borrowed" role="status">
      if game.is_borrowed { {no_score} }
    </p>
  </div>
  <Slider
    rope={editor.draft.rope}
    on.set={editor.set_rope(value)}
    on.cancel={controls.end(:touch_canceled)}
  />
  <FenceStock/>
}

view Warning() {
  in_reach = pasture.tally.tulips_lost()

  <p class="warning-light" class.is-on={in_reach > 0} role="status">
    <b id="danger">
      if in_reach > 0 {
        "She can reach {in_reach.with_noun("tulip")}!"
      } else {
        "The tulips are safe."
      }
    </b>
    <span id="nearest">
      match survey.way_to_tulip {
        some(way) => "The nearest takes {in_meters(way.length)} of rope."
        none => "There's no way to them at all."
      }
    </span>
  </p>
}

view FenceStock() {
  <div class="stock">
    <p>
      "Fences left " <b id="fences-left">"{editor.fences_left} of {game.level.fence_allowance}"</b>
    </p>
    <button class="small" disabled={game.plan.fences.is_empty()} on.click={editor.remove_fence()}>
      <Icon name={icons.eraser}/>
      if editor.selected is none { "Remove last" } else { "Remove selected" }
    </button>
  </div>
}
