import ./geometry { distance, line }
import ./levels
import ./sketches { all_pegs, gardeners_plan_in }

const slanted = line(1000, 1000, 2750, 1750)
const short = line(1500, 2500, 1500, 1250)
const spot = Point(1500, 1250)

test "an end stops short if it's near a line that it doesn't reach" {
  expect narrow_gaps([slanted, short]) == Set.of([spot])
  expect narrow_gaps([slanted, line(1500, 2500, 1500, 1500)]).is_empty()
  expect narrow_gaps([slanted, line(1500, 250, 1500, 1250)]).is_empty()
  expect narrow_gaps([]).is_empty() and narrow_gaps([short, short]).is_empty()
}

test "two that end there make one gap, and none if either of them crosses" {
  expect narrow_gaps([slanted, short, line(1500, 1250, 1000, 2000)]) == Set.of([spot])
  expect narrow_gaps([slanted, short, line(1500, 1250, 1500, 250)]).is_empty()
}

test "an end that's joined to one line may still stop short of another" {
  expect narrow_gaps([slanted, short, line(1000, 1750, 2000, 750)]) == Set.of([spot])
}

test "no peg is exactly 12 cm from a fence or a wall" {
  pegs = all_pegs().filter(peg => peg.x <= 6250 and peg.y <= 6250)
  for to in pegs.filter(peg => 0 < distance(Point(0, 0), peg) <= 6000) {
    wall = Segment(Point(0, 0), to)
    expect pegs.all(peg => (wall.distance_to(peg) - 120.0).abs() > 0.001)
  }
}

test "none of the gardeners' plans has a gap" {
  for level in levels.all {
    expect narrow_gaps(gardeners_plan_in(level).fences + level.garden.walls).is_empty()
  }
}
