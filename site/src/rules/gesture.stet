// What a press, a drag and a release do to a plan.
import ./garden
import ./geometry { Point, Segment, distance, line, squared_distance }
import ./levels { Level }
import ./plan { Objection, Plan, is_peg, keeps_limits, longest_fence, peg_spacing }

// The stake and the posts are painted about this tall, and can be picked up anywhere on that.
const post_height = 450

pub type Grip = stake | post(fence: Int, at: Point) | fence(Int) | grass

// What's within `leeway` of a point. Where two fences share a post, the selected one's is taken.
pub fn grip_at(plan: Plan, point: Point, leeway: F64, selected: Int? = none) -> Grip {
  var uprights: List<(Grip, F64)> = [(:stake, gap_to_upright(plan.stake, point))]
  var fences = List<(Grip, F64)>()
  for i, fence in reverse plan.fences {
    favor = if selected == i { 1.0 } else { 0.0 }
    for post in [fence.from, fence.to] {
      uprights.push((:post(i, post), gap_to_upright(post, point) - favor))
    }

    fences.push((:fence(i), fence.distance_to(Point(point.x, point.y + post_height / 3))))
  }

  nearest_within(uprights, leeway) else nearest_within(fences, leeway) else :grass
}

fn gap_to_upright(foot: Point, point: Point) -> F64 {
  line(foot.x, foot.y, foot.x, foot.y - post_height).distance_to(point)
}

fn nearest_within(choices: [(Grip, F64)], leeway: F64) -> Grip? {
  (grip, gap) = try choices.min_by(choice => choice.1)
  if gap <= leeway { grip } else { none }
}

pub fn Grip.fence_index(self) -> Int? {
  match self {
    :post(index, _) | :fence(index) => index
    else => none
  }
}

pub type Gesture {
  pub readonly grip: Grip,
  // The latest plan on the way that the level allows, and why it doesn't allow the one after.
  pub readonly draft: Plan,
  pub readonly objection: Objection? = none,
  // Until the pointer has left the leeway round its start, this is a click.
  pub readonly is_drag: Bool = false,
  pub readonly before: Plan,
  start: Point,
  leeway: F64,
}

pub fn Gesture.new(plan: Plan, start: Point, leeway: F64, selected: Int? = none) -> Gesture {
  claim result.draft == plan and result.before == plan

  grip = grip_at(plan, start, leeway, selected: selected)
  Gesture { grip, draft: plan, before: plan, start, leeway }
}

pub fn Gesture.drag_to(edit self, point: Point, level: Level) {
  // A drag makes no new plan that breaks the limits.
  claim @draft == old @draft
    or @draft == @before
    or keeps_limits(@draft, level.garden, level.fence_allowance)
  claim @before == old @before

  if F64(distance(@start, point)) > @leeway / 2.0 { @is_drag = true }
  if not @is_drag { return }
  wanted = @wanted_at(point)
  @objection = level.objection_to(wanted)
  if @objection is none { @draft = wanted }

  // A new fence that's dragged back to its start is given up.
  if @objection == :short_fence and @grip == :grass { @draft = @before }
}

fn Gesture.wanted_at(self, point: Point) -> Plan {
  var plan = @before
  match @grip {
    :stake => plan.stake = @carried(plan.stake, point)
    :fence(i) => {
      fence = @before.fences[i]
      plan.fences[i] = Segment(@carried(fence.from, point), @carried(fence.to, point))
    }
    :post(i, post) => {
      edit fence = plan.fences[i]
      target = @carried(post, point)
      if post == fence.from {
        fence.from = fence_end(fence.to, target)
      } else {
        fence.to = fence_end(fence.from, target)
      }
    }
    :grass => {
      from = nearest_peg(on_lawn(@start))
      plan.fences.push(Segment(from, fence_end(from, point)))
    }
  }

  plan
}

// Where something goes if it moves as far as the pointer has.
fn Gesture.carried(self, thing: Point, pointer: Point) -> Point {
  nearest_peg(Point(thing.x + pointer.x - @start.x, thing.y + pointer.y - @start.y))
}

pub fn nearest_peg(point: Point) -> Point {
  half = peg_spacing / 2
  Point((point.x + half).round_down(peg_spacing), (point.y + half).round_down(peg_spacing))
}

pub fn on_lawn(point: Point) -> Point {
  Point(point.x.clamp(0, garden.width), point.y.clamp(0, garden.depth))
}

// The peg nearest to `target` that a fence from `from` is long enough for.
fn fence_end(from: Point, target: Point) -> Point {
  var best = from
  for x in from.x - longest_fence..=from.x + longest_fence by peg_spacing {
    for y in from.y - longest_fence..=from.y + longest_fence by peg_spacing {
      peg = Point(x, y)
      is_nearer = squared_distance(peg, target) < squared_distance(best, target)
      if is_nearer and is_peg(peg) and distance(from, peg) <= longest_fence { best = peg }
    }
  }

  best
}
