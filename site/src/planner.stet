// The controls for making a plan.
import icons { Icon }
import ./editor
import ./game
import ./rules/plan { longest_rope, rope_step, shortest_rope }
import ./words { in_meters }

pub view Planner() {
  <RopeControl/>
  <FenceStock/>
}

view FenceStock() {
  <div class="stock">
    <p>
      "Fences left " <b id="fences-left">"{editor.fences_left} of {game.level.fence_allowance}"</b>
    </p>
    <button class="small" disabled={game.plan.fences.is_empty()} on.click={editor.remove_fence()}>
      <Icon name={icons.eraser}/>
      if editor.selected is none { "Remove last" } else { "Remove selected" }
    </button>
  </div>
}

view RopeControl() {
  rope = game.plan.rope

  <div class="rope">
    <p class="caption"><label for="rope">"Rope"</label><b id="rope-length">{in_meters(rope)}</b></p>
    <button
      class="icon"
      aria-label="Shorter rope"
      disabled={rope <= shortest_rope}
      on.click={editor.set_rope(game.plan.rope - rope_step)}
    >
      <Icon name={icons.minus}/>
    </button>
    <input
      id="rope"
      type="range"
      min={shortest_rope}
      max={longest_rope}
      step={rope_step}
      value={rope}
      aria-valuetext={in_meters(rope)}
      on.input={editor.set_rope(value)}
    />
    <button
      class="icon"
      aria-label="Longer rope"
      disabled={rope >= longest_rope}
      on.click={editor.set_rope(game.plan.rope + rope_step)}
    >
      <Icon name={icons.plus}/>
    </button>
  </div>
}
