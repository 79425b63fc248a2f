// A garden that a player lays out, and the limits on it.
import ./garden { Bed, Garden, Rectangle, Shed, depth, width }
import ./geometry { Coordinate, Point, Segment, distance, meter, squared_distance }
import ./lawn { Variety }
import ./plan { Plan, enters, is_on_grid, is_peg, keeps_limits, peg_spacing }

pub const smallest_radius = meter / 2
pub const radius_step = 100
const largest_radius = 1500
const most_beds = 6
const most_walls = 6
const longest_wall = 6 * meter
const shortest_shed = meter
const longest_shed = 3 * meter
const most_fences = 8

const opening_stake = Point(2000, 4000)
const opening_rope = 2 * meter

pub data RoundBed { variety: Variety, center: Point, radius: Coordinate }

// Its ends are in order, so that a wall is the same whichever way it was drawn.
pub type Wall = Segment where it.from.x < it.to.x or (it.from.x == it.to.x and it.from.y <= it.to.y)

pub type Thing = bed(RoundBed) | wall(Wall) | shed(Rectangle)

pub data Layout { things: List<Thing>, fence_allowance: Int }

pub const first_layout = Layout {
  things: [:bed(RoundBed { variety: :red_emperor, center: Point(5000, 4000), radius: 800 })],
  fence_allowance: 2,
}

pub fn wall_between(a: Point, b: Point) -> Thing {
  :wall(if (a.x, a.y) <= (b.x, b.y) { Segment(a, b) } else { Segment(b, a) })
}

pub fn shed_between(a: Point, b: Point) -> Thing {
  (left, right) = (min(a.x, b.x), max(a.x, b.x))
  :shed(Rectangle { left, top: min(a.y, b.y), right, bottom: max(a.y, b.y) })
}

pub table Flaw  | message: Str {
  bed_count     | "A garden has one to six beds."
  wall_count    | "A garden can't have more than six walls."
  shed_count    | "A garden can't have more than one shed."
  allowance     | "You can allow from zero to eight fences."
  off_pegs      | "Everything has to stay inside the hedge."
  bed_size      | "A bed's radius has to be from 0.5 m to 1.5 m."
  short_wall    | "Drag a little farther to make a wall."
  long_wall     | "A wall can't be longer than 6 m."
  shed_size     | "The shed's sides have to be from 1 m to 3 m."
  bed_in_hedge  | "A bed can't overlap the hedge."
  bed_on_bed    | "A bed can't overlap another bed."
  bed_on_wall   | "A bed and a wall can't overlap."
  bed_on_shed   | "A bed and the shed can't overlap."
  wall_in_shed  | "A wall can't go through the shed."
  on_stake      | "The stake is in the way, and has to stay in the grass."
  shed_on_fence | "The shed can't stand on one of your fences."
  fences_in_use | "Your plan has more fences than that. Remove one first."
}

// The limits as README.md gives them, with the figures written out.
pub spec fn is_sound(layout: Layout) -> Bool {
  things = layout.things
  1 <= things.count(thing => thing is :bed(_)) <= 6
    and things.count(thing => thing is :wall(_)) <= 6
    and things.count(thing => thing is :shed(_)) <= 1
    and 0 <= layout.fence_allowance <= 8
    and every i in 0..things.size {
      can_stand(things[i])
        and every j in 0..things.size { i == j or is_clear_of(things[i], things[j]) }
    }
}

pub spec fn can_stand(thing: Thing) -> Bool {
  match thing {
    :bed(bed) => is_on_grid(bed.center)
      and 500 <= bed.radius <= 1500
      and bed.radius % 100 == 0
      and bed.radius <= bed.center.x <= 10_000 - bed.radius
      and bed.radius <= bed.center.y <= 8000 - bed.radius
    :wall(wall) => is_on_grid(wall.from)
      and is_on_grid(wall.to)
      and wall.from != wall.to
      and squared_distance(wall.from, wall.to) <= 6000 * 6000
    :shed(shed) => is_on_grid(Point(shed.left, shed.top))
      and is_on_grid(Point(shed.right, shed.bottom))
      and 1000 <= shed.right - shed.left <= 3000
      and 1000 <= shed.bottom - shed.top <= 3000
  }
}

spec fn is_clear_of(thing: Thing, other: Thing) -> Bool {
  match (thing, other) {
    (:bed(a), :bed(b)) =>
      squared_distance(a.center, b.center) >= (a.radius + b.radius) * (a.radius + b.radius)
    (:bed(bed), :wall(wall)) => not wall.comes_within(bed.radius, bed.center)
    (:bed(bed), :shed(shed)) => {
      across = max(max(shed.left - bed.center.x, bed.center.x - shed.right), 0)
      down = max(max(shed.top - bed.center.y, bed.center.y - shed.bottom), 0)
      across * across + down * down >= bed.radius * bed.radius
    }
    (:wall(wall), :shed(shed)) => not (Shed.of(shed) is some(it) and enters(wall, it))
    else => true
  }
}

pub spec fn are_alike(a: Layout, b: Layout) -> Bool {
  a.fence_allowance == b.fence_allowance and is_permutation(a.things, b.things)
}

// Which of the limits this layout breaks, if it breaks any.
pub fn Layout.flaw(self) -> Flaw? {
  claim (result is none) == is_sound(self)

  if not (1 <= @things.count(thing => thing is :bed(_)) <= most_beds) { return :bed_count }
  if @things.count(thing => thing is :wall(_)) > most_walls { return :wall_count }
  if @things.count(thing => thing is :shed(_)) > 1 { return :shed_count }
  if not (0 <= @fence_allowance <= most_fences) { return :allowance }
  for i, thing in @things {
    invariant every done in 0..i { can_stand(@things[done]) }

    if thing.flaw() is some(flaw) { return flaw }
  }

  for i, thing in @things {
    invariant every done in 0..i {
      every j in 0..@things.size { done == j or is_clear_of(@things[done], @things[j]) }
    }

    for j, other in @things {
      invariant every done in 0..j { i == done or is_clear_of(thing, @things[done]) }

      if i != j and clash(thing, other) is some(flaw) { return flaw }
    }
  }

  none
}

fn Thing.flaw(self) -> Flaw? {
  claim (result is none) == can_stand(self)

  match self {
    :bed(RoundBed { center, radius, .. }) => {
      if not is_peg(center) { return :off_pegs }
      if radius < smallest_radius or radius > largest_radius { return :bed_size }
      if radius % radius_step != 0 { return :bed_size }
      room = min(min(center.x, width - center.x), min(center.y, depth - center.y))
      if radius > room { return :bed_in_hedge }
    }
    :wall(Segment { from, to }) => {
      if not is_peg(from) or not is_peg(to) { return :off_pegs }
      if from == to { return :short_wall }
      if distance(from, to) > longest_wall { return :long_wall }
    }
    :shed(Rectangle { left, top, right, bottom }) => {
      if not is_peg(Point(left, top)) or not is_peg(Point(right, bottom)) { return :off_pegs }
      (across, down) = (right - left, bottom - top)
      if min(across, down) < shortest_shed or max(across, down) > longest_shed { return :shed_size }
    }
  }

  none
}

// Each pair is tried both ways round, so this has only one of them.
fn clash(thing: Thing, other: Thing) -> Flaw? {
  proved require can_stand(other)
  claim (result is none) == is_clear_of(thing, other)

  match (thing, other) {
    (:bed(a), :bed(b)) if is_nearer(a.center, b.center, a.radius + b.radius) => :bed_on_bed
    (:bed(bed), :wall(wall)) if wall.comes_within(bed.radius, bed.center) => :bed_on_wall
    (:bed(bed), :shed(shed)) if is_nearer(bed.center, shed.nearest_to(bed.center), bed.radius) =>
      :bed_on_shed
    (:wall(wall), :shed(shed)) if Shed.of(shed) is some(it) and enters(wall, it) => :wall_in_shed
    else => none
  }
}

fn is_nearer(a: Point, b: Point, than: Int) -> Bool { squared_distance(a, b) < than * than }

// Why this layout can't be set out round a plan that's already there, if it can't.
pub fn Layout.flaw_under(self, plan: Plan) -> Flaw? {
  claim (result is none) == (is_sound(self) and keeps_limits(plan, @garden(), @fence_allowance))

  if @flaw() is some(flaw) { return flaw }
  match try plan.objection(@garden(), @fence_allowance) {
    :too_many_fences => :fences_in_use
    :fence_in_shed => :shed_on_fence

    // A plan's other limits don't depend on the layout.
    else => :on_stake
  }
}

// This takes the place of the thing at `index`, or is added if that's just past the last.
pub fn Layout.with_thing(take self, index: Int, thing: Thing) -> Layout {
  if index == @things.size { @things.push(thing) } else { @things[index] = thing }
  self
}

pub fn Layout.garden(self) -> Garden {
  var garden = Garden { beds: [] }
  for thing in @things {
    match thing {
      :bed(RoundBed { variety, center, radius }) =>
        garden.beds.push(Bed { variety, spine: Segment(center, center), radius })
      :wall(wall) => garden.walls.push(wall)
      :shed(shed) => garden.shed = Shed.of(shed)
    }
  }

  garden
}

// The pegs are tried from the top left, so a tie goes to the topmost and then the leftmost. Of the
// 1209 inside the hedge, a bed covers at most 113, a wall 50 and the shed 169, so some are left.
pub fn Layout.opening_plan(self) -> Plan {
  garden = @garden()
  var best: Point? = none
  for y in 0..=depth by peg_spacing {
    for x in 0..=width by peg_spacing {
      peg = Point(x, y)
      gap = squared_distance(peg, opening_stake)
      if best is some(other) and squared_distance(other, opening_stake) <= gap { continue }
      if garden.is_grass(peg) { best = peg }
    }
  }

  Plan { stake: best else panic("a layout always leaves some grass"), rope: opening_rope }
}
