import ./geometry { Point, line }
import ./report { Loss }

const fence = line(0, 0, 1000, 0)
const lent = Plan { stake: Point(500, 500), rope: 2000, fences: [fence] }
const borrowed = Entry { plan: lent, is_borrowed: true }

test "a change to the stake or a fence makes a borrowed plan the player's own" {
  next = each(
    Plan { ..lent, stake: Point(750, 500) },
    Plan { ..lent, fences: [] },
    Plan { ..lent, fences: [fence, fence] },
    Plan { ..lent, fences: [line(0, 0, 1000, 250)] },
  )
  expect borrowed.edited_to(next) == Entry { plan: next }
  expect borrowed.edited_to(next).edited_to(lent) == Entry { plan: lent }
}

test "a change to the rope doesn't, and nor does an edit that changes nothing" {
  expect borrowed.edited_to(Plan { ..lent, rope: 2100 }).is_borrowed
  expect borrowed.edited_to(lent) == borrowed
}

test "a plan that arrives is borrowed unless it's exactly the one that's there" {
  expect Entry { plan: lent }.replaced_by(Entry.borrowed(lent)) == Entry { plan: lent }
  expect borrowed.replaced_by(Entry.borrowed(lent)) == borrowed
  expect Entry { plan: Plan { ..lent, rope: 2100 } }.replaced_by(Entry.borrowed(lent)) == borrowed
}

test "only the player's own plan scores, and only with no tulip lost" {
  tidy = Report { tufts_eaten: 3, tufts_standing: 1, losses: [] }
  costly = Report { ..tidy, losses: [Loss { variety: :red_emperor, lost: 1, planted: 19 }] }
  expect Entry { plan: lent }.score(tidy) == 75
  expect Entry { plan: lent }.score(costly) is none and borrowed.score(tidy) is none
}
