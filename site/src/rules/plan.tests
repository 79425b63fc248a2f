import ./garden { Bed }
import ./geometry { line }

const yard = Garden {
  beds: [Bed { variety: :ballerina, spine: line(2000, 2000, 2000, 2000), radius: 550 }],
  shed: Rectangle { left: 6000, top: 1000, right: 8000, bottom: 3000 },
}

fn objection(stake: Point = Point(4000, 4000), fences: [Segment] = []) -> Objection? {
  Plan { stake, rope: 3000, fences }.objection(yard, 2)
}

test "the stake goes on a peg in the grass" {
  expect objection() is none
  stake = each(Point(2000, 2250), Point(7000, 2000), Point(0, 4000), Point(4001, 4000))
  expect objection(stake: stake) == :stake_off_grass
  expect objection(fences: [line(3500, 3500, 4500, 4500)]) == :stake_on_fence
}

test "ropes come in tenths of a meter, from 0.5 m to 12 m" {
  expect RopeLength.of(each(500, 12_000)) is not none
  expect RopeLength.of(each(400, 3050, 12_100)) is none
}

test "fences are few, short and inside the hedge" {
  fence = line(0, 5000, 2000, 5000)
  expect objection(fences: [fence, fence]) is none
  expect objection(fences: [fence, fence, fence]) == :too_many_fences
  expect objection(fences: [line(0, 5000, 2000, 5250)]) == :long_fence
  expect objection(fences: [line(0, 5000, 0, 5000)]) == :short_fence
  expect objection(fences: [line(-250, 5000, 500, 5000)]) == :post_off_pegs
}

test "a fence may join the shed, but not cut through it" {
  expect objection(fences: [line(5000, 2000, 6000, 2000)]) is none
  fence = each(line(6000, 2750, 6250, 3000), line(6500, 2000, 7500, 2000))
  expect objection(fences: [fence]) == :fence_in_shed
}

test "the rope can't get between the hedge and a fence that joins it" {
  plan = Plan { stake: Point(250, 4750), rope: 2000, fences: [line(0, 5000, 2000, 5000)] }
  expect not plan.tether(yard).reaches(Point(250, 5250))
}
