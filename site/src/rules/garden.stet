// A garden's layout, and what grows where in it.
import ./geometry { Coordinate, Point, Segment, line, meter }
import ./lawn { Plant, Variety }

pub const width = 10 * meter
pub const depth = 8 * meter

const tuft_spacing = 200
const tulip_spacing = 320
const tulip_row_spacing = 277
const bed_margin = 150
const wall_half_width = 120

// It's an odd place to start, so that a fence between pegs seldom stands right on a tuft.
const first_tuft = Point(57, 101)

pub data Rectangle { left: Coordinate, top: Coordinate, right: Coordinate, bottom: Coordinate }
pub type Shed = Rectangle where it.left < it.right and it.top < it.bottom

pub const hedge = Rectangle { left: 0, top: 0, right: width, bottom: depth }

// A bed is the ground within `radius` of its spine. The spine of a round one is a single point.
pub data Bed { variety: Variety, spine: Segment, radius: Int }

pub data Garden { beds: List<Bed>, walls: List<Segment> = [], shed: Shed? = none }

pub fn Rectangle.sides(self) -> List<Segment> {
  [
    line(@left, @top, @right, @top),
    line(@right, @top, @right, @bottom),
    line(@right, @bottom, @left, @bottom),
    line(@left, @bottom, @left, @top),
  ]
}

// Its edges count.
pub fn Rectangle.holds(self, point: Point) -> Bool {
  @left <= point.x <= @right and @top <= point.y <= @bottom
}

pub fn Rectangle.nearest_to(self, point: Point) -> Point {
  Point(max(@left, min(point.x, @right)), max(@top, min(point.y, @bottom)))
}

pub fn Rectangle.without_edges(self) -> Rectangle {
  Rectangle { left: @left + 1, top: @top + 1, right: @right - 1, bottom: @bottom - 1 }
}

// The hedge, the walls and the shed all stop a rope just as a fence does.
pub fn Garden.barriers(self) -> List<Segment> { hedge.sides() + @walls + (@shed?.sides() else []) }

// Whether a point is inside the hedge and outside any shed, and on the edge of neither.
pub spec fn is_in_the_open(point: Point, garden: Garden) -> Bool {
  is_in_shed = garden.shed is some(shed)
    and shed.left <= point.x <= shed.right
    and shed.top <= point.y <= shed.bottom
  0 < point.x < 10_000 and 0 < point.y < 8000 and not is_in_shed
}

pub fn Garden.is_grass(self, point: Point) -> Bool {
  claim if result { is_in_the_open(point, self) }

  hedge.without_edges().holds(point)
    and @beds.all(bed => bed.spine.distance_to(point) > F64(bed.radius))
    and @walls.all(wall => wall.distance_to(point) > F64(wall_half_width))
    and not (@shed?.holds(point) else false)
}

pub fn Garden.plants(self) -> List<Plant> { @tufts() + @beds.flat_map(bed => bed.tulips()) }

fn Garden.tufts(self) -> List<Plant> {
  var tufts = List<Plant>()
  for row in 0..depth / tuft_spacing {
    stagger = row % 2 * tuft_spacing / 2
    for x in first_tuft.x + stagger..width by tuft_spacing {
      at = Point(x, first_tuft.y + row * tuft_spacing)
      if @is_grass(at) { tufts.push(Plant { at, kind: :tuft }) }
    }
  }

  tufts
}

// Tulips stand in staggered rows, counted from one in the middle of the bed.
fn Bed.tulips(self) -> List<Plant> {
  middle = Point.nearest(@spine.along(0.5))
  most = width / tulip_spacing / 2
  var tulips = List<Plant>()
  for row in -most..=most {
    stagger = row.floor_mod(2) * tulip_spacing / 2
    for column in -most..=most {
      at = Point(middle.x + column * tulip_spacing + stagger, middle.y + row * tulip_row_spacing)
      is_in_bed = @spine.distance_to(at) <= F64(@radius - bed_margin)
      if is_in_bed { tulips.push(Plant { at, kind: :tulip(@variety) }) }
    }
  }

  tulips
}
