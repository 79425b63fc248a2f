// The card beside the garden. One button leads from the plan to the verdict and back again.
import icons { Icon }
import ./controls
import ./game
import ./meter { Meter }
import ./pasture
import ./planner { Planner }
import ./sharing
import ./toolbar { Toolbar }
import ./toolshed { Toolshed }
import ./verdict { Damage, Verdict }

pub view Panel() {
  <aside>
    <hgroup><h2>{game.level.title}</h2><p>{game.level.advice}</p></hgroup>
    <Meter/>
    <div class="stage">
      if controls.is_laying_out {
        <Toolshed/>
      } else if pasture.phase == :planning {
        <Planner/>
      } else {
        <Verdict/><Damage/>
      }
    </div>
    <div class="actions" tabindex="-1">
      if pasture.phase == :planning and game.level.kind is :mine(_) { <LayOutButton/> }
      if pasture.phase == :planning and game.level.kind is :friends(_, _) { <CopyButton/> }
      if not controls.is_laying_out { <MainButton/> }
      if pasture.next_garden is some(next) {
        <button class="primary" on.click={if is_single(event) { pasture.move_to(next) }}>
          "Next garden" <Icon name={icons.arrow_right}/>
        </button>
      }
    </div>
    <Toolbar/>
  </aside>
}

view MainButton() {
  <button
    class.primary={pasture.phase == :planning}
    on.click={if is_single(event) { pasture.go_on() }}
  >
    match pasture.phase {
      :planning => { <Icon name={icons.play}/> "Let her graze" }
      :grazing => { <Icon name={icons.fast_forward}/> "Skip to the end" }
      :done => { <Icon name={icons.rotate_ccw}/> "Try again" }
    }
  </button>
}

view LayOutButton() {
  <button
    class.primary={controls.is_laying_out}
    on.click={if is_single(event) { controls.set_laying_out(not controls.is_laying_out) }}
  >
    if controls.is_laying_out {
      <Icon name={icons.check}/> "Done"
    } else {
      <Icon name={icons.pencil_ruler}/> "Lay out"
    }
  </button>
}

view CopyButton() {
  <button class="wordy" on.click={if is_single(event) { sharing.copy_to_my_garden() }}>
    "Copy to My Garden"
  </button>
}

// The second half of a double click would press whatever has just taken a button's place.
fn is_single(click: PointerEvent) -> Bool { click.click_count <= 1 }
