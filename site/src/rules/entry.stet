// A plan as it's entered for judging, which is either the player's own or borrowed.
import ./plan { Plan, RopeLength }
import ./report { Report }

pub data Entry { plan: Plan, is_borrowed: Bool = false }

// This is how the gardener's plan or a link's arrives.
pub fn Entry.borrowed(plan: Plan) -> Entry {
  claim result.plan == plan and result.is_borrowed

  Entry { plan, is_borrowed: true }
}

// Borrowing the plan that's already there doesn't take it from its owner.
pub fn Entry.replaced_by(self, other: Entry) -> Entry {
  claim result.plan == other.plan
  claim if other.plan == @plan and other.is_borrowed { result == self } else { result == other }

  if other == Entry.borrowed(@plan) { self } else { other }
}

pub fn Entry.edited_to(self, next: Plan) -> Entry {
  claim result.plan == next
  claim if next.stake != @plan.stake or next.fences != @plan.fences {
    not result.is_borrowed
  } else {
    result.is_borrowed == @is_borrowed
  }

  Entry { plan: next, is_borrowed: @is_borrowed and next == Plan { ..@plan, rope: next.rope } }
}

// The percentage that counts toward the best score, if any does.
pub fn Entry.score(self, report: Report) -> Int? {
  claim (result is none) == (@is_borrowed or not report.losses.is_empty())
  claim result is none or result == report.percent_mown()

  if @is_borrowed or report.tulips_lost() > 0 { none } else { report.percent_mown() }
}

pub proof fn watching_wins_nothing(yours: Entry, other: Plan, rope: RopeLength, report: Report) {
  require other != yours.plan

  spec watched = yours.replaced_by(Entry.borrowed(other))
  claim watched.edited_to(Plan { ..other, rope }).score(report) is none
}

// No edit can cost a player their score, and nor can a link to the plan that they already have.
pub proof fn your_own_always_counts(yours: Entry, next: Plan, report: Report) {
  require not yours.is_borrowed and report.losses.is_empty()

  spec kept = yours.edited_to(next).replaced_by(Entry.borrowed(next))
  claim kept.score(report) == report.percent_mown()
}
