import ./geometry { Segment, distance, is_clear }
import ./lawn { Lawn, is_tuft }
import ./plan { RopeLength, longest_fence, longest_rope, rope_step }
import ./report { Report }
import ./sketches { all_pegs, gardeners_plan_in, stakes_in }
import ./temptation { way_to_nearest_tulip }

// A separate program counted the tufts that each gardener's plan mows, and those in its garden.
const counted = [
  (1564, 1952), (1226, 1784), (1444, 1855), (931, 1833), (1420, 1854), (1683, 1836), (1306, 1904),
  (1299, 1704),
]

fn targets_in(level: Level) -> Targets {
  level.challenge()?.targets else panic("it has no targets")
}

test "every garden can be won, and its plans keep to its limits" {
  i = each(0..all.size)
  level = all[i]
  expect level.objection_to(level.opening_plan) is none
  expect level.objection_to(gardeners_plan_in(level)) is none

  lawn = Lawn.grazed(gardeners_plan_in(level).tether(level.garden), level.garden.plants())
  report = Report(lawn)
  expect report.rosette(targets_in(level)) == :gold
  expect (report.tufts_eaten, report.tufts()) == counted[i]
}

test "gold is a little under the gardener's score, and silver is about halfway to it from bronze" {
  i = each(0..all.size)
  (targets, (mown, tufts)) = (targets_in(all[i]), counted[i])
  expect 1 <= 100 * mown / tufts - targets.gold <= 6
  expect (2 * targets.silver - targets.bronze - targets.gold).abs() <= 2
}

test "no rosette can be won without a fence" {
  set_time_limit(120s)
  level = all[each(0..all.size)]
  plants = level.garden.plants()
  for stake in stakes_in(level.garden) {
    var plan = Plan { stake, rope: longest_rope }
    nearest =
      way_to_nearest_tulip(plan.tether(level.garden), plants) else panic("no tulip is at risk")

    // This is the longest rope that spares it, unless even the shortest is too long.
    plan.rope =
      RopeLength.of(min((nearest.length - 1).round_down(rope_step), longest_rope)) else continue
    report = Report(Lawn.grazed(plan.tether(level.garden), plants))
    expect report.losses.is_empty() and report.rosette(targets_in(level)) is none
  }
}

fn can_be_under_a_fence(spot: Point) -> Bool {
  pegs = all_pegs().filter(peg => distance(peg, spot) <= longest_fence)
  fences = pegs.flat_map(from => pegs.map(to => Segment(from, to)))
  not is_clear(spot, spot, fences.filter(fence => distance(fence.from, fence.to) <= longest_fence))
}

test "no bed can be saved just by standing fences on its tulips" {
  // The smallest bed that a player can lay out has the tulips that every larger one has.
  smallest = round_bed(:ballerina, 5000, 4000, 500)
  for bed in all[each(0..all.size)].garden.beds + [smallest] {
    tulips = Garden { beds: [bed] }.plants().filter(plant => not is_tuft(plant))
    expect tulips.any(tulip => not can_be_under_a_fence(tulip.at))
  }
}

test "no gardener's plan owes its rosette to a fence that stands on a tulip" {
  level = all[each(0..all.size)]
  tether = gardeners_plan_in(level).tether(level.garden)
  tulips = level.garden.plants().filter(plant => not is_tuft(plant))
  covered = tulips.map(tulip => tulip.at).filter(at => not is_clear(at, at, tether.fences))
  beside = covered.flat_map(
    at => [(1, 0), (-1, 0), (0, 1), (0, -1)].map(((x, y)) => Point(at.x + x, at.y + y))
  )
  expect not beside.any(spot => tether.reaches(spot))
}

test "no garden opens already won" {
  level = all[each(0..all.size)]
  lawn = Lawn.grazed(level.opening_plan.tether(level.garden), level.garden.plants())
  expect Report(lawn).rosette(targets_in(level)) is none
}

test "the gardens follow each other in order, under the ids that saves and links use" {
  var level = all[0], ids: List<Text> = [all[0].id()]
  while level.next() is some(next) {
    ids.push(next.id())
    level = next
  }

  expect ids.join(" ") == "cottage shed centerpiece avenue walled serpentine corners show"
}

test "no two levels share an id" { expect Set.of(all.map(level => level.id())).size == all.size }
