// The walk on which the goat grazes all that she can reach.
//
// She can't just stroll from tuft to tuft. Two that are side by side behind a fence may be reached
// round opposite ends of it, and her rope can't jump from one end to the other. So she only cuts
// across where the rope has room to swing, and otherwise walks back along it.
import ./geometry { Point, Segment, distance, is_clear }
import ./lawn { Lawn, can_bite }
import ./way { Way }

// She grazes in rings, counted inward from the end of her rope.
const ring_width = 720

// How much she dislikes changing rings, as a multiple of the distance between them.
const ring_change_cost = 2

// A straight walk, during which the rope runs from the stake through `bends` and then to the goat.
pub data Stride { bends: List<Point>, path: Segment }

// She sets out from the end of `start`, and comes back to it.
pub fn tour_of(lawn: Lawn, start: Way) -> List<Stride> {
  fences = lawn.tether.fences
  var strides = List<Stride>(), stops = stops_on(lawn), here = copy start
  while stops.min_by(stop => effort(here, stop, fences)) is some(next) {
    strides.append(strides_between(here, next, fences))
    here = next
    stops.retain(stop => stop.end != here.end)
  }

  strides + strides_between(here, start, fences)
}

// The ways to some spots, such that every plant she can reach is within a bite of one.
fn stops_on(lawn: Lawn) -> List<Way> {
  tether = lawn.tether
  reached = lawn.standing.filter(plant => tether.reaches(plant.at))
  ways = reached.filter_map(plant => tether.way_to(plant.at))
  var stops = List<Way>()
  for way in ways.sorted_by(it => not is_mid_ring(tether.rope - it.length)) {
    if not stops.any(stop => can_bite(stop.end, way.end, tether.fences)) { stops.push(way) }
  }

  stops
}

fn is_mid_ring(slack: Int) -> Bool {
  (slack % ring_width - ring_width / 2).abs() <= ring_width / 7
}

fn effort(from: Way, to: Way, fences: [Segment]) -> Int {
  walk = strides_between(from, to, fences).sum(stride => distance(stride.path.from, stride.path.to))
  walk + ring_change_cost * (to.length - from.length).abs()
}

// She walks back toward the last bend that the two ways share, and then out along the second.
fn strides_between(from: Way, to: Way, fences: [Segment]) -> List<Stride> {
  (back, out) = (from.points, to.points)
  var shared = 1
  while shared < min(back.size, out.size) and back[shared] == out[shared] { shared += 1 }

  cuts_across = shared < min(back.size, out.size)
    and can_swing(back[shared - 1], back[shared], out[shared], fences)
  turning = if cuts_across { shared + 1 } else { shared }

  var strides = List<Stride>()
  for i in reverse turning..back.size {
    strides.push(Stride { bends: back[..i], path: Segment(back[i], back[i - 1]) })
  }

  if cuts_across {
    strides.push(Stride { bends: out[..shared], path: Segment(back[shared], out[shared]) })
  }

  for i in turning..out.size {
    strides.push(Stride { bends: out[..i], path: Segment(out[i - 1], out[i]) })
  }

  strides
}

// The rope sweeps a triangle, two sides of which are known to be clear. So a fence could only be in
// its way by crossing the third, or by standing wholly inside.
pub fn can_swing(pivot: Point, from: Point, to: Point, fences: [Segment]) -> Bool {
  sides = [Segment(pivot, from), Segment(from, to), Segment(to, pivot)]
  is_clear(from, to, fences) and not fences.any(fence => is_inside(fence.from, sides))
}

fn is_inside(point: Point, sides: [Segment]) -> Bool {
  sides.all(side => side.side_of(point) > 0) or sides.all(side => side.side_of(point) < 0)
}
