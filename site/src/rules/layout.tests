import ./geometry { line }
import ./sketches { all_pegs, any_layout, stakes_in }

pub fn bed(x: Int, y: Int, radius: Int, variety: Variety = :red_emperor) -> Thing {
  :bed(RoundBed { variety, center: Point(x, y), radius })
}

pub fn wall(x1: Int, y1: Int, x2: Int, y2: Int) -> Thing {
  wall_between(Point(x1, y1), Point(x2, y2))
}

pub fn shed(x1: Int, y1: Int, x2: Int, y2: Int) -> Thing {
  shed_between(Point(x1, y1), Point(x2, y2))
}

// The first layout's bed is at (5000, 4000), with a radius of 800.
pub fn first_with(things: [Thing]) -> Layout {
  Layout { ..first_layout, things: first_layout.things + things }
}

fn flaw_with(things: [Thing]) -> Flaw? { first_with(things).flaw() }

test flaw_with {
  [bed(6500, 4000, 700)]                                    => none
  [bed(6500, 4000, 800)]                                    => :bed_on_bed
  [bed(500, 500, 500), bed(8500, 6500, 1500)]               => none
  [bed(500, 500, 600)]                                      => :bed_in_hedge
  [bed(2000, 2000, 400)]                                    => :bed_size
  [bed(2000, 2000, 550)]                                    => :bed_size
  [bed(2000, 2000, 1600)]                                   => :bed_size
  [bed(2001, 2000, 500)]                                    => :off_pegs
  [wall(4000, 2000, 4000, 8000), wall(0, 2000, 4000, 2000), wall(0, 0, 1000, 4000)] => none
  [wall(4250, 2000, 4250, 6000)]                            => :bed_on_wall
  [wall(0, 0, 6000, 250)]                                   => :long_wall
  [wall(250, 250, 250, 250)]                                => :short_wall
  [wall(9000, 0, 10_250, 0)]                                => :off_pegs
  [shed(7000, 0, 10_000, 1000), bed(8000, 1500, 500), wall(7000, 0, 7000, 3000)] => none
  [shed(7000, 0, 10_000, 750)]                              => :shed_size
  [shed(6750, 0, 10_000, 1000)]                             => :shed_size
  [shed(7000, 0, 10_000, 1000), bed(8000, 1500, 600)]       => :bed_on_shed
  [shed(3500, 2500, 6500, 5500)]                            => :bed_on_shed
  [shed(7000, 0, 10_000, 1000), wall(8000, 500, 9000, 500)] => :wall_in_shed
  [shed(0, 0, 1000, 1000), shed(7000, 0, 8000, 1000)]       => :shed_count
}

test "a layout has one to six beds, up to six walls, and up to eight fences" {
  for n in 0..=7 {
    beds = Layout {
      things: List.filled_by(n, i => bed(500 + 1000 * i, 500, 500)),
      fence_allowance: 0,
    }

    expect beds.flaw() == if 1 <= n <= 6 { none } else { some(Flaw.bed_count) }
    walls = List.filled_by(n, i => wall(250 * i, 0, 0, 1000))
    expect flaw_with(walls) == if n <= 6 { none } else { some(Flaw.wall_count) }
  }

  expect Layout { ..first_layout, fence_allowance: 8 }.flaw() is none
  expect Layout { ..first_layout, fence_allowance: each(-1, 9) }.flaw() == :allowance
}

test "a bed may touch a slanted wall" {
  // The wall runs 3 across and 4 down, and passes exactly 1 m from the bed's center.
  slanted = wall(1250, 250, 2750, 2250)
  expect flaw_with([slanted, bed(1500, 2250, 1000)]) is none
  expect flaw_with([slanted, bed(1500, 2250, 1100)]) == :bed_on_wall
}

// A wall between pegs that's in the shed at all is in it for more than a thousandth of its length.
test "of the long walls past the shed, just those with a point inside it are refused" {
  pegs = all_pegs().filter(peg => peg.x >= 6000)
  from = each(Point(6000, 250), Point(7000, 0), Point(7000, 1000), Point(9750, 5750))
  for to in pegs.filter(peg => 0 < distance(from, peg) <= 6000) {
    var is_inside = false
    for n in 0..=1000 {
      (x, y) = (from.x * (1000 - n) + to.x * n, from.y * (1000 - n) + to.y * n)
      if 7_000_000 < x < 9_000_000 and 1_000_000 < y < 2_500_000 { is_inside = true }
    }

    expect (flaw_with([shed(7000, 1000, 9000, 2500), wall_between(from, to)]) == :wall_in_shed)
      == is_inside
  }
}

test "a layout has to leave room for the plan" {
  plan = Plan { stake: Point(2000, 4000), rope: 2000, fences: [line(1000, 1000, 3000, 1000)] }
  expect first_with([bed(1000, 1000, 500), wall(2000, 0, 2000, 3750)]).flaw_under(plan) is none
  in_the_way = each(bed(2500, 4000, 500), wall(2000, 0, 2000, 4000), shed(1000, 3000, 2000, 4000))
  expect first_with([in_the_way]).flaw_under(plan) == :on_stake
  expect first_with([shed(0, 0, 2000, 2000)]).flaw_under(plan) == :shed_on_fence
  expect Layout { ..first_layout, fence_allowance: 0 }.flaw_under(plan) == :fences_in_use
}

test "the opening stake is on the nearest grass peg, taking the topmost and then the leftmost" {
  expect first_layout.opening_plan() == Plan { stake: Point(2000, 4000), rope: 2000 }
  expect first_with([bed(2000, 4000, 800)]).opening_plan().stake == Point(1500, 3250)
  expect first_with([wall(2000, 2000, 2000, 6000)]).opening_plan().stake == Point(1750, 4000)
}

test "any layout's opening plan is allowed, and no grass peg is better for it" (seed: u64) {
  layout = any_layout(seed)
  pegs = stakes_in(layout.garden())
  best = pegs.min_by(peg => (squared_distance(peg, Point(2000, 4000)), peg.y, peg.x))
  expect layout.opening_plan().stake == best and layout.flaw_under(layout.opening_plan()) is none
}

test "the garden has the layout's things" {
  layout = first_with([wall(3500, 6000, 3500, 2000), shed(9000, 1000, 7000, 2500)])
  expect layout.garden() == Garden {
    beds: [Bed { variety: :red_emperor, spine: line(5000, 4000, 5000, 4000), radius: 800 }],
    walls: [line(3500, 2000, 3500, 6000)],
    shed: Rectangle { left: 7000, top: 1000, right: 9000, bottom: 2500 },
  }
}
