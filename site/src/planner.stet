// The controls for making a plan.
import icons { Icon }
import ./game
import ./rules/plan { longest_rope, rope_step, shortest_rope }
import ./words { in_meters }

pub view Planner() {
  <RopeControl/>
}

view RopeControl() {
  rope = game.plan.rope

  <div class="rope">
    <p class="caption"><label for="rope">"Rope"</label><b id="rope-length">{in_meters(rope)}</b></p>
    <button
      class="icon"
      aria-label="Shorter rope"
      disabled={rope <= shortest_rope}
      on.click={game.set_rope(game.plan.rope - rope_step)}
    >
      <Icon name={icons.minus}/>
    </button>
    <input
      id="rope"
      type="range"
      min={shortest_rope}
      max={longest_rope}
      step={rope_step}
      value={rope}
      aria-valuetext={in_meters(rope)}
      on.input={game.set_rope(value)}
    />
    <button
      class="icon"
      aria-label="Longer rope"
      disabled={rope >= longest_rope}
      on.click={game.set_rope(game.plan.rope + rope_step)}
    >
      <Icon name={icons.plus}/>
    </button>
  </div>
}
