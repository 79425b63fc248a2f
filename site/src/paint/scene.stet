// The top layer of the picture: the rope, and all that stands up from the ground.
import browser
import vectors { Vec2, vec2 }
import ../rules/garden { Garden, Rectangle }
import ../rules/geometry { Segment, distance }
import ../rules/lawn { Lawn, Plant, Variety }
import ../rules/plan { Plan }
import ../rules/way { Way }
import ./brushes { Pen, polyline, scatter, selected_color, shadow, stand_at, timber }
import ./goat { Goat, paint_goat }
import ./props { Fate }

const rope_height = 150.0
const picket_spacing = 190
const stone_spacing = 170
const fence_color = "#bfe7f5"

pub data Scene {
  garden: Garden,
  plan: Plan,
  selected: Int?,
  tulips: List<Figure>,
  rope: Way,
  goat: Goat,
}

type Shape =
  | tulip(Variety, Fate)
  | stake
  | rails(next: Vec2<F64>, color: Literal)
  | picket(color: Literal)
  | post(color: Literal)
  | stones
  | shed(Rectangle)
  | goat(Goat)

pub type Figure { foot: Vec2<F64>, shape: Shape }

pub fn paint_scene(pen: Pen, scene: Scene, seconds: F64) {
  for fence in scene.plan.fences + scene.garden.walls {
    offset = vec2(50.0, 30.0)
    polyline(pen, [fence.from.vector() + offset, fence.to.vector() + offset], shadow, 130.0)
  }

  paint_rope(pen, scene.rope)
  for figure in figures_of(scene).sorted_by(nearness) {
    stand_at(pen, figure.foot, () => paint_figure(pen, figure, seconds))
  }
}

// While the player plans, the goat keeps behind everything, so that she never hides a post.
fn nearness(figure: Figure) -> F64 {
  if figure.shape is :goat(goat) and goat.mood == :straining { -1.0 } else { figure.foot.y }
}

fn paint_rope(pen: Pen, rope: Way) {
  polyline(pen, rope.points.map(point => point.vector()), shadow, 40.0)
  raised = rope.points.map(point => point.vector() - vec2(0.0, rope_height))
  polyline(pen, raised, timber, 64.0)
  polyline(pen, raised, "#c8964f", 38.0)
  pen.set_line_dash([30, 70])
  polyline(pen, raised, "#f8dfa6", 38.0)
  pen.set_line_dash(List<F64>())
}

fn figures_of(scene: Scene) -> List<Figure> {
  var figures = scene.tulips
  for wall in scene.garden.walls {
    figures.append(spots_along(wall, stone_spacing).map(foot => Figure { foot, shape: :stones }))
  }

  for i, fence in scene.plan.fences {
    figures.append(
      fence_parts(fence, if scene.selected == i { selected_color } else { fence_color })
    )
  }

  if scene.garden.shed is some(shed) {
    figures.push(Figure { foot: vec2(F64(shed.left), F64(shed.bottom)), shape: :shed(shed) })
  }

  figures.push(Figure { foot: scene.plan.stake.vector(), shape: :stake })
  figures.push(Figure { foot: scene.rope.end.vector(), shape: :goat(scene.goat) })
  figures
}

// `doom` is how to show those that the lawn has as eaten.
pub fn tulips_on(lawn: Lawn, doom: Fate) -> List<Figure> {
  tulips(lawn.standing, :safe) + tulips(lawn.eaten, doom)
}

fn tulips(plants: [Plant], fate: Fate) -> List<Figure> {
  plants.filter_map(plant => {
    :tulip(variety) = plant.kind else return none
    some(Figure { foot: plant.at.vector(), shape: :tulip(variety, fate) })
  })
}

// A fence is painted a picket at a time, so that the goat can be in front of one end and behind the
// other.
fn fence_parts(fence: Segment, color: Literal) -> List<Figure> {
  spots = spots_along(fence, picket_spacing).sorted_by(spot => spot.y)
  var parts = List<Figure>()
  for i, foot in spots {
    if spots.get(i + 1) is some(next) { parts.push(Figure { foot, shape: :rails(next, color) }) }
    is_end = i == 0 or i == spots.size - 1
    parts.push(Figure { foot, shape: if is_end { :post(color) } else { :picket(color) } })
  }

  parts
}

fn spots_along(segment: Segment, spacing: Int) -> List<Vec2<F64>> {
  gaps = max(distance(segment.from, segment.to) / spacing, 1)
  List.filled_by(gaps + 1, i => segment.along(F64(i) / F64(gaps)))
}

fn paint_figure(pen: Pen, figure: Figure, seconds: F64) {
  grain = scatter(figure.foot.x, figure.foot.y)
  match figure.shape {
    :tulip(variety, fate) => props.paint_tulip(pen, variety.color, fate, seconds + grain)
    :stake => props.paint_stake(pen)
    :rails(next, color) => props.paint_rails(pen, (next - figure.foot) * 0.1, color)
    :picket(color) => props.paint_picket(pen, color)
    :post(color) => props.paint_post(pen, color)
    :stones => props.paint_stones(pen, grain)
    :shed(it) => props.paint_shed(pen, F64(it.right - it.left) * 0.1, F64(it.bottom - it.top) * 0.1)
    :goat(goat) => paint_goat(pen, goat, seconds)
  }
}
