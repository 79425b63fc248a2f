// The gardens that players lay out.
import ./garden { Garden }
import ./lawn { Lawn }
import ./layout { Layout, is_sound }
import ./levels { Challenge, Kind, Level }
import ./plan { Plan, keeps_limits }
import ./report { Report, Targets }

pub const least_to_send = 10

fn set_out(layout: Layout, kind: Kind, title: Str, advice: Str) -> Level {
  Level {
    title,
    advice,
    garden: layout.garden(),
    fence_allowance: layout.fence_allowance,
    opening_plan: layout.opening_plan(),
    kind,
  }
}

pub fn my_garden(layout: Layout) -> Level {
  advice = "Lay out a garden of your own, find a good plan, and send a friend the link."
  set_out(layout, :mine(layout), "My Garden", advice)
}

pub fn is_good_enough_to_send(report: Report) -> Bool {
  claim result == (report.losses.is_empty() and report.percent_mown() >= 10)

  report.tulips_lost() == 0 and report.percent_mown() >= least_to_send
}

// This is what the page reports once she has finished.
pub fn outcome(plan: Plan, garden: Garden) -> Report {
  Report(Lawn.grazed(plan.tether(garden), garden.plants()))
}

pub spec fn is_fit_to_send(plan: Plan, layout: Layout) -> Bool {
  report = outcome(plan, layout.garden())
  keeps_limits(plan, layout.garden(), layout.fence_allowance)
    and report.losses.is_empty()
    and report.percent_mown() >= 10
}

pub spec fn can_be_won(level: Level) -> Bool {
  level.challenge() is some(Challenge { targets, gardeners_plan: plan })
    and keeps_limits(plan, level.garden, level.fence_allowance)
    and outcome(plan, level.garden).losses.is_empty()
    and outcome(plan, level.garden).rosette(targets) == :gold
}

// The garden that a friend gets when they're sent this layout and plan, if those can be sent.
pub fn friends_garden(layout: Layout, plan: Plan) -> Level? {
  claim (result is none) == not (is_sound(layout) and is_fit_to_send(plan, layout))
  claim if result is some(level) {
    level.kind is :friends(sent, challenge)
      and sent == layout
      and challenge.gardeners_plan == plan
      and level.id() == "friend"
      and level.garden == layout.garden()
      and level.fence_allowance == layout.fence_allowance
      and can_be_won(level)
  }

  claim if result is some(level) and level.challenge() is some(Challenge { targets, .. }) {
    targets.gold == outcome(plan, level.garden).percent_mown()
      and 10 * targets.silver <= 9 * targets.gold < 10 * (targets.silver + 1)
      and 10 * targets.bronze <= 8 * targets.gold < 10 * (targets.bronze + 1)
  }

  if layout.flaw_under(plan) is not none { return none }
  report = outcome(plan, layout.garden())
  if not is_good_enough_to_send(report) { return none }
  gold = report.percent_mown()
  targets = Targets { bronze: gold * 8 / 10, silver: gold * 9 / 10, gold }
  kind = Kind.friends(layout, Challenge { targets, gardeners_plan: plan })
  advice = "A friend laid this out. Mow as much as they did to win gold."
  set_out(layout, kind, "A Friend's Garden", advice)
}
