// What the player decides, and the limits on it.
import ./garden { Garden, Shed, hedge }
import ./geometry { Point, Segment, distance, is_clear, meter }
import ./tether { Tether }

// The stake and the posts go on a grid of pegs, so that fences join exactly.
pub const peg_spacing = 250
pub const longest_fence = 2 * meter
pub const shortest_rope = meter / 2
pub const longest_rope = 12 * meter
pub const rope_step = 100

pub type RopeLength = Int where shortest_rope <= it <= longest_rope and it % rope_step == 0

pub data Plan { stake: Point, rope: RopeLength, fences: List<Segment> = [] }

pub table Objection | message: Str {
  too_many_fences   | "You've used all of your fences. Move one, or remove one first."
  stake_off_grass   | "The stake has to go in the grass."
  stake_on_fence    | "The stake and a fence can't stand on the same spot."
  post_off_pegs     | "A fence has to stay inside the hedge."
  short_fence       | "Drag a little farther to make a fence."
  long_fence        | "A fence can't be longer than 2 m."
  fence_in_shed     | "A fence can't go through the shed."
}

// The limits as README.md gives them. The figures are written out, so that a slip in a constant or
// a helper can't change the code and its claim together.
pub spec fn keeps_limits(plan: Plan, garden: Garden, allowance: Int) -> Bool {
  500 <= plan.rope <= 12_000
    and plan.rope % 100 == 0
    and is_on_grid(plan.stake)
    and garden.is_grass(plan.stake)
    and is_clear(plan.stake, plan.stake, plan.fences)
    and plan.fences.size <= allowance
    and every fence in plan.fences { can_stand(fence, garden) }
}

spec fn can_stand(fence: Segment, garden: Garden) -> Bool {
  (across, down) = (fence.to.x - fence.from.x, fence.to.y - fence.from.y)
  is_on_grid(fence.from)
    and is_on_grid(fence.to)
    and fence.from != fence.to
    and across * across + down * down <= 2000 * 2000
    and not (garden.shed is some(shed) and enters(fence, shed))
}

pub spec fn is_on_grid(point: Point) -> Bool {
  0 <= point.x <= 10_000 and 0 <= point.y <= 8000 and point.x % 250 == 0 and point.y % 250 == 0
}

// Why this plan can't be set out in a garden that has `allowance` fences to spare, if it can't.
pub fn Plan.objection(self, garden: Garden, allowance: Int) -> Objection? {
  claim (result is none) == keeps_limits(self, garden, allowance)

  if @fences.size > allowance { return :too_many_fences }
  if not is_peg(@stake) or not garden.is_grass(@stake) { return :stake_off_grass }
  for fence in @fences {
    if not is_peg(fence.from) or not is_peg(fence.to) { return :post_off_pegs }
    if fence.from == fence.to { return :short_fence }
    if distance(fence.from, fence.to) > longest_fence { return :long_fence }
    if garden.shed is some(shed) and enters(fence, shed) { return :fence_in_shed }
  }

  if is_clear(@stake, @stake, @fences) { none } else { :stake_on_fence }
}

pub fn is_peg(point: Point) -> Bool {
  hedge.holds(point) and point.x % peg_spacing == 0 and point.y % peg_spacing == 0
}

pub fn enters(fence: Segment, shed: Shed) -> Bool {
  inside = shed.without_edges()
  inside.holds(fence.from) or not is_clear(fence.from, fence.to, inside.sides())
}

pub fn Plan.tether(self, garden: Garden) -> Tether {
  claim result.stake == @stake and result.rope == @rope
  claim every fence in @fences { result.fences.has(fence) }
  claim every wall in garden.walls { result.fences.has(wall) }
  claim every side in hedge.sides() { result.fences.has(side) }
  claim if garden.shed is some(shed) {
    every side in shed.sides() { result.fences.has(side) }
  }

  // Nothing else stops the rope.
  claim every fence in result.fences {
    @fences.has(fence)
      or garden.walls.has(fence)
      or hedge.sides().has(fence)
      or (garden.shed is some(shed) and shed.sides().has(fence))
  }

  Tether(@stake, @rope, @fences + garden.barriers())
}
