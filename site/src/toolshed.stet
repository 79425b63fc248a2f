// The controls for laying out My Garden.
import icons { Icon }
import ./game
import ./landscaper
import ./rules/digging { Tool }
import ./rules/lawn { Variety }
import ./rules/layout { RoundBed, radius_step }
import ./words { in_meters }

pub view Toolshed() {
  <div class="tools">
    for tool in Tool.all {
      <button
        aria-label="Add a {tool.name}"
        aria-pressed={landscaper.tool == tool}
        on.click={choose(tool)}
      >
        <Icon name={icons.plus}/>{tool.title}
      </button>
    }
  </div>
  <div class="selection" tabindex="-1">
    match landscaper.selection {
      some(:bed(bed)) => <BedControls bed={bed}/>
      some(:wall(_)) => <Removable><p>"Drag an end to swing this wall."</p></Removable>
      some(:shed(_)) => <Removable><p>"Drag a corner to resize the shed."</p></Removable>
      none => <p class="muted">"Select something in the garden to change or remove it."</p>
    }
  </div>
  <Stepper
    less="Fewer fences"
    more="More fences"
    on.step={landscaper.set_allowance(game.level.fence_allowance + value)}
  >
    <span>"Fences allowed"</span><b id="allowance">"{game.level.fence_allowance}"</b>
  </Stepper>
}

// The focus goes to the garden, where the keys can put the new thing down.
fn choose(tool: Tool) {
  landscaper.choose(tool)
  Window.focus("board")
}

view BedControls(bed: RoundBed) {
  <Removable>
    <select
      aria-label="Variety"
      value={bed.variety}
      on.change={landscaper.change_selected(:bed(RoundBed { ..bed, variety: value }))}
    >
      for variety in Variety.all { <option value={variety.name}>{variety.title}</option> }
    </select>
  </Removable>
  <Stepper
    less="Narrower bed"
    more="Wider bed"
    on.step={landscaper.change_selected(:bed(RoundBed {
      ..bed,
      radius: bed.radius + value * radius_step,
    }))}
  >
    <span>"Radius"</span><b id="radius">{in_meters(bed.radius)}</b>
  </Stepper>
}

view Removable(children: view()) {
  <div class="line">
    children()
    <button class="small" on.click={landscaper.remove_selected()}>
      <Icon name={icons.eraser}/>"Remove"
    </button>
  </div>
}

// Neither button is ever disabled, since a step past a limit is refused with the reason.
view Stepper(less: Str, more: Str, children: view(), on.step: Int) {
  <div class="line">
    <p class="caption" role="status">children()</p>
    <button class="icon" aria-label={less} on.click={on.step(-1)}>
      <Icon name={icons.minus}/>
    </button>
    <button class="icon" aria-label={more} on.click={on.step(1)}><Icon name={icons.plus}/></button>
  </div>
}
