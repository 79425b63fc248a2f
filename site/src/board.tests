// These read the picture back, to see that it shows what the rules have worked out.
import test_tabs { BrowserTab }
import ./hands { color_of, graze_at_once, is_shaded, looks_mown, open_garden }
import ./rules/geometry { Point }
import ./rules/levels
import ./rules/notation
import ./rules/plan { Plan }
import ./rules/way { Way }

with test_tabs

const show_day = levels.all[7]

// The fences make a shepherd's crook that stands on the bottom hedge. The stake is to its left, so
// the rope winds clockwise round its head, past more posts than the shade has colors.
const crook = Plan {
  stake: Point(4750, 6000),
  rope: 6000,
  fences: Way.through([
    Point(5000, 8000), Point(5000, 6000), Point(5000, 4500), Point(4500, 4250), Point(4500, 3750),
    Point(5000, 3500), Point(5500, 3750), Point(5500, 4250),
  ]).legs(),
}

fn open_crook() -> BrowserTab {
  open_garden(address: "/#{show_day.id()}:{notation.write_plan(crook)}")
}

// Spots all over the lawn, either in her reach or out of it. None is near the edge of her reach or
// of the grass, where outlines and tall tufts overlap.
fn spots(in_reach: Bool) -> List<Point> {
  tether = crook.tether(show_day.garden)
  grid = List.filled_by(20 * 16, n => Point(350 + n % 20 * 500, 350 + n / 20 * 500))
  grid.filter(spot => {
    nearby = List.filled_by(9, n => Point(spot.x + (n % 3 - 1) * 300, spot.y + (n / 3 - 1) * 300))
    nearby.all(point => show_day.garden.is_grass(point) and tether.reaches(point) == in_reach)
  })
}

fn expect_her_reach(is_painted: fn(Point) -> Bool) {
  (reached, spared) = (spots(true), spots(false))
  expect reached.size > 100 and spared.size > 20
  expect reached.filter(spot => not is_painted(spot)) == []
  expect spared.filter(spot => is_painted(spot)) == []
}

test "all of her reach is shaded, and nothing else" {
  set_time_limit(120s)
  tab = open_crook()
  expect_her_reach(spot => is_shaded(tab, spot.x, spot.y))
}

test "all of her reach is left looking mown, and nothing else" {
  set_time_limit(120s)
  tab = open_crook()
  graze_at_once(tab)
  expect_her_reach(spot => looks_mown(tab, spot.x, spot.y))
}

test "the shade grows warmer past each of four posts, and then stays as it is" {
  tab = open_crook()

  // The ways to these round no posts, one post, and so on up to five.
  places = [(3000, 5000), (4330, 1500), (5500, 2000), (7000, 3500), (6500, 5250), (5250, 5500)]
  colors = places.map(((x, y)) => color_of(tab, "#shade", x, y))
  expect colors.all(color => 80 <= color.a <= 180)

  warmth = colors.map(color => Int(color.b) - Int(color.g))
  for posts in 1..=4 { expect warmth[posts] > warmth[posts - 1] + 20 }
  expect (warmth[5] - warmth[4]).abs() <= 4
}

// A brown has less blue in it than green.
test "past two posts or more, the shade and the grass under it don't make a brown" {
  tab = open_crook()
  for (x, y) in [(5500, 2000), (5500, 1600), (7000, 3500), (6500, 5250)] {
    (shade, grass) = (color_of(tab, "#shade", x, y), color_of(tab, "#ground", x, y))
    blueness = (Int(shade.b) - shade.g) * shade.a + (Int(grass.b) - grass.g) * (255 - shade.a)
    expect blueness > 0
  }
}

test "the tufts out of her reach are still painted when she has finished" {
  tab = open_crook()
  row = List.filled_by(12, n => 8000 + 30 * n)
  before = row.map(x => color_of(tab, "#ground", x, 5500).g)
  expect Set.of(before).size > 3
  graze_at_once(tab)
  expect row.map(x => color_of(tab, "#ground", x, 5500).g) == before
}

fn are_covered(tab: BrowserTab, places: [(Int, Int)]) -> List<Bool> {
  places.map(((x, y)) => color_of(tab, "#scene", x, y).a == 255)
}

test "walls are painted where they stop the rope, and their gaps are left open" {
  tab = open_garden(address: "/#serpentine:500-500-7500")
  expect not are_covered(tab, [(3250, 100), (3250, 5400), (6750, 2600), (6750, 7900)]).has(false)
  expect not are_covered(tab, [(3250, 5900), (6750, 2000)]).has(true)
}

test "the shed is painted on its own ground" {
  tab = open_garden(address: "/#shed:500-500-7500")
  expect not are_covered(tab, [(5100, 2100), (6900, 2100), (5100, 3900), (6900, 3900)]).has(false)
  expect not are_covered(tab, [(4800, 3000), (7200, 3000), (6000, 1800), (6000, 4200)]).has(true)
}

test "every bed is painted with soil, from end to end" {
  tab = open_crook()
  for end in show_day.garden.beds.flat_map(bed => [bed.spine.from, bed.spine.to]) {
    color = color_of(tab, "#ground", end.x, end.y)
    expect (color.r, color.g, color.b) == (95, 63, 41)
  }
}
