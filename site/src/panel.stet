// The card beside the garden. Its main button stays in one place, from the plan to the verdict.
import icons { Icon }
import ./game
import ./meter { Meter }
import ./pasture
import ./planner { Planner }
import ./verdict { Damage, Verdict }

pub view Panel() {
  <aside>
    <hgroup><h2>{game.level.title}</h2><p>{game.level.advice}</p></hgroup>
    <Meter/>
    <div class="stage">
      if pasture.phase == :planning { <Planner/> } else { <Verdict/><Damage/> }
    </div>
    <div class="actions">
      <button class.primary={pasture.phase == :planning} on.click={go_on(event)}>
        match pasture.phase {
          :planning => { <Icon name={icons.play}/> "Let her graze" }
          :grazing => { <Icon name={icons.fast_forward}/> "Skip to the end" }
          :done => { <Icon name={icons.rotate_ccw}/> "Try again" }
        }
      </button>
    </div>
  </aside>
}

fn go_on(click: PointerEvent) {
  // The second half of a double click would press what the button has just become.
  if click.click_count > 1 { return }
  match pasture.phase {
    :planning => pasture.let_loose()
    :grazing => pasture.skip_to_end()
    :done => pasture.back_to_plan()
  }
}
