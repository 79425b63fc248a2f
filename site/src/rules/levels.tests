import ./lawn { Lawn }
import ./report { Report }

// A separate program counted the tufts that each gardener's plan mows, and those in its garden.
const counted = [
  (1564, 1952), (1226, 1784), (1444, 1855), (931, 1833), (1420, 1854), (1683, 1836), (1306, 1904),
  (1299, 1704),
]

test "every garden can be won, and its plans keep to its limits" {
  i = each(0..all.size)
  level = all[i]
  expect level.objection_to(level.opening_plan) is none
  expect level.objection_to(level.gardeners_plan) is none

  lawn = Lawn.grazed(level.gardeners_plan.tether(level.garden), level.garden.plants())
  report = Report(lawn)
  expect report.rosette(level.targets) == :gold
  expect (report.tufts_eaten, report.tufts()) == counted[i]
}

test "no two levels share an id" { expect Set.of(all.map(level => level.id)).size == all.size }
