fn tuft(x: Int, y: Int) -> Plant { Plant { at: Point(x, y), kind: :tuft } }

const before_fence = tuft(900, 0)
const behind_fence = tuft(1100, 0)
const far_away = tuft(-3001, 0)
const tulip = Plant { at: Point(-2900, 0), kind: :tulip(:ballerina) }

fn small_lawn() -> Lawn {
  tether = Tether(Point(0, 0), 3000, [Segment(Point(1000, -1000), Point(1000, 1000))])
  Lawn(tether, [before_fence, behind_fence, far_away, tulip])
}

test "she eats all that the rope allows, tulips included" {
  var lawn = small_lawn()
  lawn.eat_all()
  expect lawn.eaten == [before_fence, behind_fence, tulip]
  expect lawn.standing == [far_away]
}

test "a bite doesn't go through a fence, and a second one finds nothing" {
  var lawn = small_lawn()
  for _ in 0..2 {
    lawn.eat_around(before_fence.at)
    expect lawn.eaten == [before_fence]
  }
}

test "a bite doesn't stretch the rope" {
  var lawn = small_lawn()
  lawn.eat_around(Point(-3000, 0))
  expect lawn.eaten == [tulip]
}

test "a tuft or a tulip is spared right under a fence, but not a millimeter from it" {
  kind = each(Kind.tuft, Kind.tulip(:ballerina))
  plants = [999, 1000, 1001].map(x => Plant { at: Point(x, 0), kind })
  expect Lawn.grazed(small_lawn().tether, plants).standing == [plants[1]]
}
