import ./layout { bed, first_layout, first_with, shed, wall }

// The stake is at (2000, 4000).
const opening = first_layout.opening_plan()
const yard = first_with([wall(3500, 2000, 3500, 6000), shed(7000, 1000, 9000, 2500)])

fn dragged(layout: Layout, tool: Tool?, path: [(Int, Int)], leeway: F64 = 200.0) -> Digging {
  start = Point(path[0].0, path[0].1)
  var digging = if tool is some(adding) {
    Digging.add(layout, adding, start)
  } else {
    Digging.grab(
      layout,
      handle_at(layout, start, leeway) else panic("nothing is there"),
      start,
      leeway,
    )
  }

  for (x, y) in path { digging.drag_to(Point(x, y), opening) }
  digging
}

test "new things snap to the pegs, and a wall or a shed stops at the hedge" {
  expect dragged(first_layout, :bed, [(8480, 6530)]).draft == first_with([bed(8500, 6500, 500)])
  expect dragged(first_layout, :wall, [(1010, 6990), (-400, 6100)]).draft
    == first_with([wall(0, 6000, 1000, 7000)])
  expect dragged(first_layout, :shed, [(10_400, 2500), (8010, 990)]).draft
    == first_with([shed(8000, 1000, 10_000, 2500)])
}

test "a thing is moved as far as the pointer, wherever it's held" {
  expect dragged(yard, none, [(5600, 4300), (6600, 5300)]).draft.things[0] == bed(6000, 5000, 800)
  expect dragged(yard, none, [(3550, 2900), (3050, 3900)]).draft.things[1]
    == wall(3000, 3000, 3000, 7000)
  expect dragged(yard, none, [(7400, 1400), (8400, 400)]).draft.things[2]
    == shed(8000, 0, 10_000, 1500)
}

test "a wall is swung by an end, and the shed is stretched by any corner" {
  expect dragged(yard, none, [(3550, 2050), (550, 7050)]).draft.things[1]
    == wall(500, 7000, 3500, 6000)
  expect dragged(yard, none, [(7000, 2500), (6000, 2000)]).draft.things[2]
    == shed(6000, 1000, 9000, 2000)
  expect dragged(yard, none, [(9000, 2500), (8000, 4000)]).draft.things[2]
    == shed(7000, 1000, 8000, 4000)
}

test "a drag that ends on a flaw changes nothing, though it passed spots that were allowed" {
  onto_stake = dragged(first_layout, none, [(5000, 4000), (4000, 4000), (2000, 4000)])
  expect onto_stake.draft == first_layout and onto_stake.flaw == :on_stake
  past_bed = dragged(first_layout, :wall, [(4250, 2000), (4250, 3000), (4250, 6000)])
  expect past_bed.draft == first_layout and past_bed.flaw == :bed_on_wall
}

test "a shaky click, or a drag that ends where it began, changes nothing" {
  expect dragged(yard, none, [(5000, 4000), (5200, 4100)], leeway: 545.0).draft == yard
  end = each((3500, 2000), (3500, 6000), (7000, 2500))
  expect dragged(yard, none, [end, (3000, 1000), end]).draft == yard
}

type Spot = Int where -4 <= it <= 44

test "no run of drags makes a layout that breaks its limits or the plan's" (
  drags: List<(Tool?, [(Spot, Spot); 3])>,
) {
  var layout = yard
  for (tool, spots) in drags {
    path = spots.map(((x, y)) => (x * 249, y * 201))
    if tool is none and handle_at(layout, Point(path[0].0, path[0].1), 900.0) is none { continue }
    layout = dragged(layout, tool, path, leeway: 900.0).draft
    expect layout.flaw_under(opening) is none
  }
}

test "a shared end belongs to the selected wall, or else to the newer" {
  joined = first_with([wall(1000, 1000, 2000, 1000), wall(2000, 1000, 3000, 1000)])
  expect handle_at(joined, Point(2000, 1000), 200.0)?.index == 2
  expect handle_at(joined, Point(2000, 1000), 200.0, selected: 1)?.index == 1
}

test "a finger can take a small thing by its middle, however crowded it is" {
  crowded = first_with([bed(500, 500, 500), wall(1000, 0, 1000, 500), shed(0, 1000, 1000, 2000)])
  for i, at in [Point(500, 500), Point(1000, 250), Point(500, 1500)] {
    expect handle_at(crowded, at, 545.0) == Handle { index: i + 1, at }
  }
}
