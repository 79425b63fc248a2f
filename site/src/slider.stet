// The rope's slider. It jumps as soon as a finger lands on it, though that may turn out to scroll
// or pinch. So a finger's length counts only when it lifts, where a mouse's or a key's counts at
// once.
import browser
import icons { Icon }
import ./game
import ./rules/plan { RopeLength, longest_rope, rope_step, shortest_rope }
import ./words { in_meters }

// This is the length while a finger has the slider, and none once that has been interrupted.
pub var held: RopeLength? = none

pub fn drop() { @held = none }

// A finger that joins another is a pinch.
fn hold(press: browser.PointerEvent) {
  if press.pointer_type == "touch" and press.is_primary { @held = game.plan.rope }
}

fn slide(length: Int) {
  if @held is not none { @held = RopeLength.of(length) }
}

fn release() -> RopeLength? { @held.take() }

pub view Slider(rope: Int, on.set: Int, on.cancel) {
  // A finger that doesn't hold the slider still moves it, and mustn't pass for a mouse. One that
  // lands while another is scrolling sends no pointer events, so this goes by touches.
  var is_touched = false

  <div class="rope">
    <p class="caption"><label for="rope">"Rope"</label><b id="rope-length">{in_meters(rope)}</b></p>
    <button
      class="icon"
      aria-label="Shorter rope"
      disabled={rope <= shortest_rope}
      on.click={on.set(game.plan.rope - rope_step)}
    >
      <Icon name={icons.minus}/>
    </button>
    <input
      id="rope"
      type="range"
      min={shortest_rope}
      max={longest_rope}
      step={rope_step}
      value={rope}
      aria-valuetext={in_meters(rope)}
      on.mount={element.on_pointerdown(press => hold(press))}
      on.input={if @is_touched { slide(value) } else { on.set(value) }}
      on.pointerup={if release() is some(length) { on.set(length) }}
      on.pointercancel={on.cancel()}
      on.touchstart={@is_touched = true}
      on.touchend={@is_touched = false}
      on.touchcancel={@is_touched = false}
    />
    <button
      class="icon"
      aria-label="Longer rope"
      disabled={rope >= longest_rope}
      on.click={on.set(game.plan.rope + rope_step)}
    >
      <Icon name={icons.plus}/>
    </button>
  </div>
}
