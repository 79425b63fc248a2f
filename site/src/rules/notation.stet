// Plans and layouts as text, to save or to put in a link. README.md gives the form.
import ./geometry { Coordinate, Point, line }
import ./lawn { Variety }
import ./layout {
  Layout, RoundBed, Thing, are_alike, can_stand, is_sound, shed_between, wall_between,
}
import ./levels { Level }
import ./plan { Plan, RopeLength, keeps_limits }

part proofs/notation

pub fn write_plan(plan: Plan) -> Text {
  claim result.size > 0 and result[0].is_digit()

  var text = "{plan.rope}-{plan.stake.x}-{plan.stake.y}"
  for fence in plan.fences {
    text.add("-{fence.from.x}-{fence.from.y}-{fence.to.x}-{fence.to.y}")
  }

  text
}

// The text comes from outside, so this is none unless it's a plan that the level allows.
pub fn parse_plan(text: Str, level: Level) -> Plan? {
  claim if result is some(parsed) { keeps_limits(parsed, level.garden, level.fence_allowance) }

  numbers = try numbers_in(text)
  [rope, x, y, ..] = numbers else return none
  var plan = Plan { stake: Point(x, y), rope: try RopeLength.of(rope) }
  for ends in numbers[3..].chunks(4) {
    [x1, y1, x2, y2] = ends else return none
    plan.fences.push(line(x1, y1, x2, y2))
  }

  if level.objection_to(plan) is none { plan } else { none }
}

fn numbers_in(text: Str) -> List<Coordinate>? {
  var numbers = List<Coordinate>()
  for part in text.split('-') { numbers.push(try Coordinate.of(try part.to_int())) }
  numbers
}

pub fn write_layout(layout: Layout) -> Text {
  "{layout.fence_allowance},{layout.things.map(write_thing).join(",")}"
}

// Two layouts have the same name if they differ only in the order of their things.
pub fn name_of(layout: Layout) -> Text { write_layout(in_order(layout)) }

fn in_order(layout: Layout) -> Layout {
  claim are_alike(result, layout)

  Layout { ..layout, things: layout.things.sorted_by(write_thing) }
}

pub proof fn a_name_has_one_layout(a: Layout, b: Layout) {
  require is_sound(a) and is_sound(b)
  claim if name_of(a) == name_of(b) { are_alike(a, b) }

  a_text_has_one_layout(in_order(a), in_order(b))
}

fn write_thing(thing: Thing) -> Text {
  match thing {
    :bed(it) => "{it.variety.name}-{it.center.x}-{it.center.y}-{it.radius}"
    :wall(it) => "wall-{it.from.x}-{it.from.y}-{it.to.x}-{it.to.y}"
    :shed(it) => "shed-{it.left}-{it.top}-{it.right}-{it.bottom}"
  }
}

pub fn parse_layout(text: Str) -> Layout? {
  claim if result is some(parsed) { is_sound(parsed) }

  (allowance, some(things)) = text.cut(',') else return none
  var layout = Layout { things: [], fence_allowance: try allowance.to_int() }
  for part in things.split(',') { layout.things.push(try parse_thing(part)) }
  if layout.flaw() is none { layout } else { none }
}

fn parse_thing(text: Str) -> Thing? {
  (word, some(numbers)) = text.cut('-') else return none
  match (word, try numbers_in(numbers)) {
    ("wall", [x1, y1, x2, y2]) => wall_between(Point(x1, y1), Point(x2, y2))
    ("shed", [x1, y1, x2, y2]) => shed_between(Point(x1, y1), Point(x2, y2))
    (_, [x, y, radius]) =>
      :bed(RoundBed { variety: try Variety.from_name(word), center: Point(x, y), radius })
    else => none
  }
}
