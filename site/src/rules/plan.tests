import ./garden { Bed, Rectangle }
import ./geometry { line }
import ./sketches

const yard = Garden {
  beds: [Bed { variety: :ballerina, spine: line(2000, 2000, 2000, 2000), radius: 550 }],
  shed: Rectangle { left: 6000, top: 1000, right: 8000, bottom: 3000 },
}

fn objection(stake: Point = Point(4000, 4000), fences: [Segment] = []) -> Objection? {
  Plan { stake, rope: 3000, fences }.objection(yard, 2)
}

test "the stake goes on a peg in the grass" {
  expect objection() is none
  stake =
    each(Point(2000, 2250), Point(7000, 2000), Point(0, 4000), Point(4001, 4000), Point(4000, 4001))
  expect objection(stake: stake) == :stake_off_grass
  expect objection(fences: [line(3500, 3500, 4500, 4500)]) == :stake_on_fence
}

test "ropes come in tenths of a meter, from 0.5 m to 12 m" {
  expect RopeLength.of(each(500, 12_000)) is not none
  expect RopeLength.of(each(400, 3050, 12_100)) is none
}

test "fences are few, short and inside the hedge" {
  fence = line(0, 5000, 2000, 5000)
  expect objection(fences: [fence, fence]) is none
  expect objection(fences: [fence, fence, fence]) == :too_many_fences
  expect objection(fences: [line(0, 5000, 2000, 5250)]) == :long_fence
  expect objection(fences: [line(0, 5000, 0, 5000)]) == :short_fence
  expect objection(fences: [line(-250, 5000, 500, 5000)]) == :post_off_pegs
}

test "each of a fence's posts goes on a peg" {
  peg = Point(9500, 7500)
  stray = each(Point(9001, 7000), Point(9000, 7001), Point(10_250, 7500), Point(9500, 8250))
  expect objection(fences: [each(Segment(peg, stray), Segment(stray, peg))]) == :post_off_pegs
}

// A fence between pegs that's in the shed at all is in it for more than a hundredth of its length.
fn has_a_point_in_shed(fence: Segment) -> Bool {
  for n in 0..=100 {
    x = fence.from.x * (100 - n) + fence.to.x * n
    y = fence.from.y * (100 - n) + fence.to.y * n
    if 600_000 < x < 800_000 and 100_000 < y < 300_000 { return true }
  }

  false
}

test "of all the fences near the shed, just those with a point inside it are refused" {
  pegs = sketches.all_pegs().filter(peg => 5000 <= peg.x <= 9000 and peg.y <= 4000)
  for from in pegs {
    for to in pegs.filter(peg => 0 < distance(from, peg) <= 2000) {
      fence = Segment(from, to)
      expected: Objection? = if has_a_point_in_shed(fence) { :fence_in_shed } else { none }
      expect objection(fences: [fence]) == expected
    }
  }
}

test "a fence may join the shed, but not cut through it" {
  expect objection(fences: [line(5000, 2000, 6000, 2000)]) is none
  fence = each(line(6000, 2750, 6250, 3000), line(6500, 2000, 7500, 2000))
  expect objection(fences: [fence]) == :fence_in_shed
}

test "the rope can't get between the hedge and a fence that joins it" {
  plan = Plan { stake: Point(250, 4750), rope: 2000, fences: [line(0, 5000, 2000, 5000)] }
  expect not plan.tether(yard).reaches(Point(250, 5250))
}
