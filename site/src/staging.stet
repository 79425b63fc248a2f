// What stands in the garden at this moment.
import ./controls
import ./editor
import ./landscaper
import ./paint/chalk { Chalk }
import ./paint/goat { Goat }
import ./paint/scene { Scene }
import ./paint/tape { Tape }
import ./pasture
import ./rules/digging { handles_of }
import ./rules/gaps { narrow_gaps }
import ./rules/geometry { Point }
import ./rules/grazing { Grazing }
import ./rules/lawn { is_tuft }
import ./survey

pub live current = if pasture.outing is some(outing) { grazing_scene(outing) } else { @planning }

pub live measure: Tape? = if pasture.phase == :planning and controls.pointed_peg is some(peg) {
  is_measuring = not editor.is_holding and editor.grip == :grass
  Tape { peg, way: if is_measuring { survey.tether.way_to(peg) } else { none } }
} else {
  none
}

pub live marks: Chalk? = if controls.is_laying_out {
  Chalk {
    handles: handles_of(landscaper.draft),
    outlined: if landscaper.held is some(held) { held.wanted } else { landscaper.selection },
    is_refused: landscaper.held?.flaw is not none,
  }
} else {
  none
}

pub live gaps: Set<Point> = if pasture.phase == :planning {
  narrow_gaps(editor.draft.fences + survey.garden.walls)
} else {
  Set()
}

live planning = Scene {
  garden: survey.garden,
  plan: editor.draft,
  selected: editor.selected,
  tulips: scene.tulips_on(survey.outcome, :in_reach),
  rope: survey.waiting_rope,
  goat: Goat { mood: :straining, faces_left: survey.waiting_rope.ends_leftward() },
}

fn grazing_scene(outing: Grazing) -> Scene {
  last_tulip = outing.lawn.eaten.last_where(plant => not is_tuft(plant))
  Scene {
    ..@planning,
    tulips: scene.tulips_on(outing.lawn, :eaten),
    rope: outing.rope,
    goat: Goat {
      mood: if outing.is_done { :content } else { :trotting },
      faces_left: outing.faces_left,
      trophy: if last_tulip?.kind is some(:tulip(variety)) { variety.color } else { none },
    },
  }
}
