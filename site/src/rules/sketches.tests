// Random plans that a player could make: in any of the gardens, with any rope, and with fences that
// often join each other, a wall or the shed, or stand in a bed.
import random { Rng }
import ./garden { Garden, depth, width }
import ./geometry { Point, Segment }
import ./gesture { nearest_peg }
import ./homemade { my_garden }
import ./lawn { Variety }
import ./layout { Layout, RoundBed, Thing, shed_between, wall_between }
import ./levels { Level }
import ./plan { Plan, longest_rope, peg_spacing, rope_step, shortest_rope }

pub data Sketch { level: Level, plan: Plan }

// This takes a seed, since generated numbers lean toward short ropes and the top left corner.
pub fn Sketch.new(seed: u64) -> Sketch {
  var rng = random.new(seed)
  level = levels.all[rng.below(levels.all.size)]
  sketch_in(level, edit rng)
}

pub fn Sketch.homemade(seed: u64) -> Sketch {
  var rng = random.new(~seed)
  sketch_in(my_garden(any_layout(seed)), edit rng)
}

fn sketch_in(level: Level, edit rng: Rng) -> Sketch {
  stake = pick(edit rng, stakes_in(level.garden))
  rope = shortest_rope + rope_step * rng.below((longest_rope - shortest_rope) / rope_step + 1)
  var plan = Plan { stake, rope }

  // As on the page, a fence that the level objects to is left out.
  for _ in 0..16 {
    from = pick(edit rng, footings(edit rng, plan, level.garden))
    (across, down) = (rng.below(17) - 8, rng.below(17) - 8)
    to = Point(from.x + across * peg_spacing, from.y + down * peg_spacing)
    plan.fences.push(Segment(from, to))
    if level.objection_to(plan) is not none { _ = plan.fences.pop() }
  }

  Sketch { level, plan }
}

// Its walls often join each other, the shed or the hedge. As on the page, a thing that would break
// the limits is left out.
pub fn any_layout(seed: u64) -> Layout {
  var rng = random.new(seed)
  var layout = Layout { things: [], fence_allowance: rng.below(9) }
  var tries = rng.below(80)
  while tries > 0 or layout.things.is_empty() {
    tries -= 1
    layout.things.push(any_thing(edit rng, layout.garden()))
    if layout.flaw() is not none { _ = layout.things.pop() }
  }

  layout
}

fn any_thing(edit rng: Rng, garden: Garden) -> Thing {
  (at, kind) = (pick(edit rng, all_pegs()), rng.below(4))
  if kind == 0 {
    variety = Variety.all[rng.below(Variety.all.size)]
    return :bed(RoundBed { variety, center: at, radius: 500 + 100 * rng.below(11) })
  }

  from = if kind == 1 { pick(edit rng, ends_in(garden)) } else { at }
  to = Point(
    from.x + (rng.below(33) - 16) * peg_spacing,
    from.y + (rng.below(33) - 16) * peg_spacing,
  )
  if kind == 2 { shed_between(from, to) } else { wall_between(from, to) }
}

fn ends_in(garden: Garden) -> List<Point> {
  garden.barriers().flat_map(barrier => [barrier.from, barrier.to])
}

pub fn gardeners_plan_in(level: Level) -> Plan {
  level.challenge()?.gardeners_plan else panic("it has no gardener's plan")
}

pub fn all_pegs() -> List<Point> {
  (columns, rows) = (width / peg_spacing + 1, depth / peg_spacing + 1)
  List.filled_by(columns * rows, n => Point(n % columns * peg_spacing, n / columns * peg_spacing))
}

pub fn stakes_in(garden: Garden) -> List<Point> { all_pegs().filter(peg => garden.is_grass(peg)) }

// Some places for the next fence's first post.
fn footings(edit rng: Rng, plan: Plan, garden: Garden) -> List<Point> {
  match rng.below(4) {
    0 if plan.fences.last() is some(fence) => [fence.to]
    1 => ends_in(garden)
    2 => garden.beds.map(bed => nearest_peg(bed.spine.from))
    else => all_pegs()
  }
}

fn pick(edit rng: Rng, pegs: [Point]) -> Point { pegs[rng.below(pegs.size)] }

test "sketches take in every garden, with a long rope and all of its fences" {
  sketches = List.filled_by(100, seed => Sketch(u64(seed)))
  busy =
    sketches.filter(it => it.plan.rope > 8000 and it.plan.fences.size == it.level.fence_allowance)
  for level in levels.all { expect busy.any(sketch => sketch.level.id() == level.id()) }
}

test "random layouts run from a lone bed to all that's allowed" {
  sizes = List.filled_by(100, seed => any_layout(u64(seed)).things.size)
  expect sizes.min() == 1 and sizes.max() == 13
}
