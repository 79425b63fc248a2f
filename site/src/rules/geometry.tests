test "a distance is rounded up to the millimeter" {
  expect distance(Point(0, 0), Point(3000, 4000)) == 5000
  expect distance(Point(0, 0), Point(1000, 1000)) == 1415
  expect distance(Point(7, 7), Point(7, 7)) == 0
}

test "lines touch where they cross, meet or overlap" {
  fence = line(0, 0, 10, 0)
  expect fence.touches(line(5, -5, 5, 5))
  expect fence.touches(line(10, -5, 10, 5))
  expect fence.touches(line(8, 0, 20, 0))
  expect not fence.touches(line(11, -5, 11, 5))
  expect not fence.touches(line(11, 0, 20, 0))
  expect not fence.touches(line(0, 1, 10, 1))
}

// On a grid of three points by three, two lines can only meet at a fraction of eighths or coarser.
fn share_a_point(a: Segment, b: Segment) -> Bool {
  for n in 1..=8 {
    for s in 0..=n {
      for t in 0..=n {
        is_same_x = a.from.x * (n - s) + a.to.x * s == b.from.x * (n - t) + b.to.x * t
        is_same_y = a.from.y * (n - s) + a.to.y * s == b.from.y * (n - t) + b.to.y * t
        if is_same_x and is_same_y { return true }
      }
    }
  }

  false
}

test "on a small grid, lines touch just when they share a point" {
  lines = List.filled_by(81, n => line(n % 3, n / 3 % 3, n / 9 % 3, n / 27))
  for a in lines {
    for b in lines { expect a.touches(b) == share_a_point(a, b) }
  }
}
