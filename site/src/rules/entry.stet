// A plan as it's entered for judging, which is either the player's own or borrowed.
import ./plan { Plan, RopeLength }
import ./report { Report }

pub data Entry { plan: Plan, is_borrowed: Bool = false }

// The gardener's plan or a link's takes this one's place.
pub fn Entry.replaced_by(self, other: Plan) -> Entry {
  claim result.plan == other
  claim if other == @plan { result == self } else { result.is_borrowed }

  if other == @plan { self } else { Entry { plan: other, is_borrowed: true } }
}

pub fn Entry.edited_to(self, next: Plan) -> Entry {
  claim result.plan == next
  claim if next.stake != @plan.stake or next.fences != @plan.fences {
    not result.is_borrowed
  } else {
    result.is_borrowed == @is_borrowed
  }

  Entry { plan: next, is_borrowed: @is_borrowed and next == Plan { ..@plan, rope: next.rope } }
}

// The percentage that counts toward the best score, if any does.
pub fn Entry.score(self, report: Report) -> Int? {
  claim (result is none) == (@is_borrowed or not report.losses.is_empty())
  claim result is none or result == report.percent_mown()

  if @is_borrowed or report.tulips_lost() > 0 { none } else { report.percent_mown() }
}

pub proof fn watching_wins_nothing(yours: Entry, other: Plan, rope: RopeLength, report: Report) {
  require other != yours.plan
  claim yours.replaced_by(other).edited_to(Plan { ..other, rope }).score(report) is none
}

// No edit can cost a player their score, and nor can a link to the plan that they already have.
pub proof fn your_own_always_counts(yours: Entry, next: Plan, report: Report) {
  require not yours.is_borrowed and report.losses.is_empty()
  claim yours.edited_to(next).replaced_by(next).score(report) == report.percent_mown()
}
