// The controls for making a plan.
import icons { Icon }
import ./controls
import ./editor
import ./game
import ./pasture
import ./pointer
import ./rules/plan { longest_rope, rope_step, shortest_rope }
import ./survey
import ./words { in_meters, no_score }

pub view Planner() {
  <div>
    <Warning/>
    <p id="borrowed" role="status">
      if game.is_borrowed { {no_score} }
    </p>
  </div>
  <RopeControl/>
  <FenceStock/>
}

view Warning() {
  in_reach = pasture.tally.tulips_lost()

  <p class="warning-light" class.is-on={in_reach > 0} role="status">
    <b id="danger">
      if in_reach > 0 {
        "She can reach {in_reach.with_noun("tulip")}!"
      } else {
        "The tulips are safe."
      }
    </b>
    <span id="nearest">
      match survey.way_to_tulip {
        some(way) => "The nearest takes {in_meters(way.length)} of rope."
        none => "There's no way to them at all."
      }
    </span>
  </p>
}

view FenceStock() {
  <div class="stock">
    <p>
      "Fences left " <b id="fences-left">"{editor.fences_left} of {game.level.fence_allowance}"</b>
    </p>
    <button class="small" disabled={game.plan.fences.is_empty()} on.click={editor.remove_fence()}>
      <Icon name={icons.eraser}/>
      if editor.selected is none { "Remove last" } else { "Remove selected" }
    </button>
  </div>
}

view RopeControl() {
  // A slider jumps as soon as a finger lands on it, though that may turn out to scroll or pinch.
  // One that lands while another is scrolling sends no pointer events, so this goes by touches.
  var is_touched = false

  rope = editor.draft.rope

  <div class="rope">
    <p class="caption"><label for="rope">"Rope"</label><b id="rope-length">{in_meters(rope)}</b></p>
    <button
      class="icon"
      aria-label="Shorter rope"
      disabled={rope <= shortest_rope}
      on.click={editor.set_rope(game.plan.rope - rope_step)}
    >
      <Icon name={icons.minus}/>
    </button>
    <input
      id="rope"
      type="range"
      min={shortest_rope}
      max={longest_rope}
      step={rope_step}
      value={rope}
      aria-valuetext={in_meters(rope)}
      on.input={if @is_touched { editor.slide_rope(value) } else { editor.set_rope(value) }}
      on.pointerdown={if event.touch and not pointer.is_pinch { editor.hold_rope() }}
      on.pointerup={editor.release_rope()}
      on.pointercancel={controls.end(:touch_canceled)}
      on.touchstart={@is_touched = true}
      on.touchend={@is_touched = false}
      on.touchcancel={@is_touched = false}
    />
    <button
      class="icon"
      aria-label="Longer rope"
      disabled={rope >= longest_rope}
      on.click={editor.set_rope(game.plan.rope + rope_step)}
    >
      <Icon name={icons.plus}/>
    </button>
  </div>
}
