import ./geometry { line }
import ./tether { Tether }

fn walk(from: Point, to: Point, fence: Segment) -> List<Point> {
  tether = Tether(Point(0, 0), 9000, [fence])
  ways = [from, to].filter_map(point => tether.way_to(point))
  strides_between(ways[0], ways[1], [fence]).map(stride => stride.path.to)
}

test "she cuts across open grass" {
  fence = line(-1000, 0, -2000, 0)
  expect walk(Point(3000, -2000), Point(3000, 2000), fence) == [Point(3000, 2000)]
}

test "she goes back to the stake if the rope would sweep over a fence" {
  fence = line(1000, 0, 2000, 0)
  side = each(-2000, 2000)
  expect walk(Point(3000, -side), Point(3000, side), fence) == [Point(0, 0), Point(3000, side)]
}

test "behind a fence, she gets from one end's arc to the other's by the front" {
  fence = line(2000, -1000, 2000, 1000)
  expect walk(Point(3000, -100), Point(3000, 100), fence)
    == [Point(1999, -1001), Point(1999, 1001), Point(3000, 100)]
}
