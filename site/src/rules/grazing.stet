// The goat partway through her tour.
import ./geometry { Point, distance, is_clear, squared_distance }
import ./lawn { Lawn }
import ./tether { is_laid }
import ./tour { Stride, can_swing, tour_of }
import ./way { Way }

// She takes a bite at least this often, in millimeters.
const longest_step = 200

pub type Grazing {
  pub readonly lawn: Lawn,
  // The goat is at the end of this.
  pub readonly rope: Way,
  pub readonly faces_left: Bool,
  pub readonly is_done: Bool,
  home: Way,
  // The next stride is the last in the list.
  strides_left: List<Stride>,
  into_stride: Int,
}
  // The rope is tied to the stake, never touches a fence, and is never stretched.
  claim is_laid(@rope, @lawn.tether.stake, @lawn.tether.fences)
  claim @rope.length <= @lawn.tether.rope
  // She grazes it all.
  claim if @is_done {
    every plant in @lawn.standing { not @lawn.tether.reaches(plant.at) }
  }

// She sets out from the end of `start`, or from the stake if the rope can't lie that way.
pub fn Grazing.new(take lawn: Lawn, start: Way) -> Grazing {
  claim result.lawn == lawn

  rope = if lawn.tether.allows(start) { start } else { Way(lawn.tether.stake) }
  strides_left = tour_of(lawn, rope).reversed()
  Grazing {
    lawn,
    rope,
    faces_left: false,
    is_done: false,
    home: rope,
    strides_left,
    into_stride: 0,
  }
}

pub fn Grazing.walk(edit self, millimeters: Int) {
  claim @lawn.original == old @lawn.original and @lawn.tether == old @lawn.tether

  var left = millimeters
  while left > 0 and not @strides_left.is_empty() { left -= @step(min(left, longest_step)) }
  if @strides_left.is_empty() { @finish() }
}

// Returns how far she went, which is less than `most` if her stride ended first.
fn Grazing.step(edit self, most: Int) -> Int {
  // She never steps through a fence or a post.
  claim @rope.end == old @rope.end or is_clear(old @rope.end, @rope.end, @lawn.tether.fences)

  // What she eats is within 56 cm of where she stands, and on her side of every fence.
  claim every plant in @lawn.eaten[old @lawn.eaten.size..] {
    squared_distance(@rope.end, plant.at) <= 560 * 560
      and is_clear(@rope.end, plant.at, @lawn.tether.fences)
  }

  stride = @strides_left.last() else return 0
  length = distance(stride.path.from, stride.path.to)
  gone = min(most, length - @into_stride)
  @into_stride += gone

  spot = Point.nearest(stride.path.along(F64(@into_stride) / F64(length)))
  if @can_stop_at(spot, stride) { @lay_rope(Way.through(stride.bends).then(spot)) }
  @faces_left = stride.path.to.x < stride.path.from.x
  @lawn.eat_around(@rope.end)

  if @into_stride == length {
    _ = @strides_left.pop()
    @into_stride = 0
  }

  gone
}

// Rounding can put a spot on the wrong side of a post that she brushes, so that she'd cross the
// post in getting there or in going on. She then waits for a later spot.
fn Grazing.can_stop_at(self, spot: Point, stride: Stride) -> Bool {
  pivot = stride.bends.last() else panic("a rope starts at the stake")
  fences = @lawn.tether.fences
  can_swing(pivot, @rope.end, spot, fences) and can_swing(pivot, spot, stride.path.to, fences)
}

fn Grazing.lay_rope(edit self, way: Way) {
  if @lawn.tether.allows(way) { @rope = way }
}

// Skips the rest of the walk, and leaves the lawn as that would have.
pub fn Grazing.finish(edit self) {
  claim @is_done
  claim @lawn.original == old @lawn.original and @lawn.tether == old @lawn.tether

  @strides_left.clear()
  @lay_rope(copy @home)
  @faces_left = @rope.ends_leftward()
  @lawn.eat_all()
  @is_done = true
}
