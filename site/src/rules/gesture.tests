const cottage = levels.all[0]

fn dragged(path: [Point]) -> Gesture {
  var gesture = Gesture(cottage.opening_plan, path[0], 200.0)
  for point in path[1..] { gesture.drag_to(point, cottage) }
  gesture
}

test "a new fence snaps to the pegs, and stops at 2 m or at the hedge" {
  expect dragged([Point(1010, 6990), Point(6000, 7000)]).draft.fences[1]
    == line(1000, 7000, 3000, 7000)
  expect dragged([Point(1000, 7000), Point(1000, 9500)]).draft.fences[1]
    == line(1000, 7000, 1000, 8000)
  expect dragged([Point(-400, 7000), Point(1000, 7000)]).draft.fences[1]
    == line(0, 7000, 1000, 7000)
}

test "a new fence that's dragged back to its start is given up" {
  expect dragged([Point(1000, 7000), Point(2000, 7000), Point(1000, 7000)]).draft
    == cottage.opening_plan
}

test "a shaky click isn't a drag" {
  expect not dragged([Point(1000, 7000), Point(1060, 7030)]).is_drag
}

test "a stake that's held by its top moves as far as the pointer, and stops short of a bed" {
  gesture = dragged([Point(2750, 3550), Point(5000, 2800), Point(6750, 2800)])
  expect gesture.draft.stake == Point(5000, 3250) and gesture.objection == :stake_off_grass
}

test "a shared post belongs to the selected fence, or else to the newer" {
  joint = Point(2000, 1000)
  plan = Plan {
    ..cottage.opening_plan,
    fences: [line(1000, 1000, 2000, 1000), line(2000, 1000, 3000, 1000)],
  }

  expect grip_at(plan, joint, 200.0) == :post(1, joint)
  expect grip_at(plan, joint, 200.0, selected: 0) == :post(0, joint)
}

type Spot = Int where -4 <= it <= 44

test "no run of drags makes a plan that the level would refuse" (drags: List<[(Spot, Spot); 3]>) {
  level = levels.all[1]
  var plan = level.opening_plan
  for drag in drags {
    points = drag.map(((x, y)) => Point(x * 249, y * 201))
    var gesture = Gesture(plan, points[0], 900.0)
    for point in points { gesture.drag_to(point, level) }
    plan = gesture.draft
    expect level.objection_to(plan) is none
  }
}
