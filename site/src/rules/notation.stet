// A plan as text, to save or to put in a link: the rope's length, and then the x and y of the stake
// and of each post.
import ./entry { Entry }
import ./geometry { Coordinate, Point, line }
import ./levels { Level }
import ./plan { Plan, RopeLength, keeps_limits }

pub fn write(plan: Plan) -> Text {
  claim result.size > 0 and result[0].is_digit()

  var text = "{plan.rope}-{plan.stake.x}-{plan.stake.y}"
  for fence in plan.fences {
    text.add("-{fence.from.x}-{fence.from.y}-{fence.to.x}-{fence.to.y}")
  }

  text
}

// The text comes from outside, so this is none unless it's a plan that the level allows.
pub fn parse(text: Str, level: Level) -> Plan? {
  claim if result is some(parsed) { keeps_limits(parsed, level.garden, level.fence_allowance) }

  var numbers = List<Coordinate>()
  for part in text.split('-') { numbers.push(try Coordinate.of(try part.to_int())) }

  [rope, x, y, ..] = numbers else return none
  var plan = Plan { stake: Point(x, y), rope: try RopeLength.of(rope) }
  for ends in numbers[3..].chunks(4) {
    [x1, y1, x2, y2] = ends else return none
    plan.fences.push(line(x1, y1, x2, y2))
  }

  if level.objection_to(plan) is none { plan } else { none }
}

// Only a saved plan can have this before it, and never a link's. Plans that were saved before there
// was borrowing lack it, so they're the player's own.
const borrowed_mark = "borrowed:"

pub fn write_entry(entry: Entry) -> Text {
  if entry.is_borrowed { borrowed_mark + write(entry.plan) } else { write(entry.plan) }
}

// Text that's damaged gives the level's opening plan.
pub fn parse_entry(text: Str, level: Level) -> Entry {
  claim result == Entry { plan: level.opening_plan }
    or keeps_limits(result.plan, level.garden, level.fence_allowance)

  unmarked = text.strip_prefix(borrowed_mark)
  plan = parse(unmarked else text, level) else return Entry { plan: level.opening_plan }
  Entry { plan, is_borrowed: unmarked is not none }
}

// Saving can't turn a borrowed plan into the player's own, or the other way round.
pub proof fn the_mark_reads_back(saved: Entry, level: Level) {
  spec back = parse_entry(write_entry(saved), level)
  claim back.is_borrowed == saved.is_borrowed or back == Entry { plan: level.opening_plan }
}
