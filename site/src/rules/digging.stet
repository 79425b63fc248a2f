// What a press and a drag do to a layout.
import ./geometry { Point, Segment, distance, line }
import ./gesture { nearest_peg, on_lawn }
import ./layout {
  Flaw, Layout, RoundBed, Thing, is_sound, shed_between, smallest_radius, wall_between,
}
import ./plan { Plan, keeps_limits }

// Walls are painted standing up, so they can be picked up this far above their center lines.
const wall_lift = 100

pub table Tool | title: Str {
  bed          | "Bed"
  wall         | "Wall"
  shed         | "Shed"
}

// A spot by which the thing at `index` is held. Dragging it moves the whole thing, unless it's an
// end or a corner, when the `opposite` one stays put.
pub data Handle { index: Int, at: Point, opposite: Point? = none }

pub fn handles_of(layout: Layout) -> List<Handle> {
  var handles = List<Handle>()
  for index, thing in layout.things {
    spans = spans_of(thing)
    handles.push(Handle { index, at: Point.nearest(spans[0].along(0.5)) })
    if thing is :bed(_) { continue }
    for span in spans {
      handles.push(Handle { index, at: span.from, opposite: span.to })
      handles.push(Handle { index, at: span.to, opposite: span.from })
    }
  }

  handles
}

fn spans_of(thing: Thing) -> List<Segment> {
  match thing {
    :bed(bed) => [Segment(bed.center, bed.center)]
    :wall(wall) => [wall]
    :shed(it) => [
      line(it.left, it.top, it.right, it.bottom),
      line(it.left, it.bottom, it.right, it.top),
    ]
  }
}

// The nearest handle that's within `leeway`, or else whatever is under the point. Where two things
// share a spot, the selected one is taken, or else the newer.
pub fn handle_at(layout: Layout, point: Point, leeway: F64, selected: Int? = none) -> Handle? {
  near = handles_of(layout).filter(handle => F64(distance(handle.at, point)) <= leeway)
  nearest = near.min_by(it => (distance(it.at, point), it.index != selected, -it.index))
  if nearest is not none { return nearest }

  index = try layout.things.find_last_where(thing => is_under(thing, point, leeway))
  Handle { index, at: point }
}

fn is_under(thing: Thing, point: Point, leeway: F64) -> Bool {
  match thing {
    :bed(bed) => distance(bed.center, point) <= bed.radius
    :wall(wall) => wall.distance_to(Point(point.x, point.y + wall_lift)) <= leeway
    :shed(shed) => shed.holds(point)
  }
}

pub type Digging {
  pub readonly handle: Handle,
  // This is the thing as the pointer has it. If that has a flaw, the draft is the layout as it was
  // before, so that letting go changes nothing.
  pub readonly wanted: Thing,
  pub readonly flaw: Flaw? = none,
  pub readonly draft: Layout,
  pub readonly before: Layout,
  original: Thing,
  start: Point,
  // Until the pointer has gone this far from its start, this is a click.
  slack: F64,
}

pub fn Digging.grab(layout: Layout, handle: Handle, start: Point, leeway: F64) -> Digging {
  claim result.draft == layout and result.before == layout

  original = layout.things[handle.index]
  Digging {
    handle,
    wanted: original,
    draft: layout,
    before: layout,
    original,
    start,
    slack: leeway / 2.0,
  }
}

// A new bed is held by its center, and a new wall or shed is stretched from where it's begun.
pub fn Digging.add(layout: Layout, tool: Tool, point: Point) -> Digging {
  claim result.draft == layout and result.before == layout

  at = nearest_peg(on_lawn(point))
  original: Thing = match tool {
    :bed => :bed(RoundBed { variety: :red_emperor, center: at, radius: smallest_radius })
    :wall => wall_between(at, at)
    :shed => shed_between(at, at)
  }

  handle = Handle { index: layout.things.size, at, opposite: if tool == :bed { none } else { at } }
  Digging {
    handle,
    wanted: original,
    draft: layout,
    before: layout,
    original,
    start: at,
    slack: 0.0,
  }
}

pub fn Digging.drag_to(edit self, point: Point, plan: Plan) {
  // A drag makes no new layout that breaks the limits or the plan's, and a refused one makes none.
  claim identical(self, old self)
    or @draft == @before
    or (@flaw is none
      and is_sound(@draft)
      and keeps_limits(plan, @draft.garden(), @draft.fence_allowance))
  claim @before == old @before

  if F64(distance(@start, point)) < @slack { return }
  @slack = 0.0
  @wanted = @wanted_at(point)
  next = @before.with_thing(@handle.index, @wanted)
  @flaw = next.flaw_under(plan)
  @draft = if @flaw is none { next } else { @before }
}

fn Digging.wanted_at(self, point: Point) -> Thing {
  shift = nearest_peg(Point(point.x - @start.x, point.y - @start.y))
  (from, to) = if @handle.opposite is some(fixed) {
    (fixed, on_lawn(moved(@handle.at, shift)))
  } else {
    span = spans_of(@original)[0]
    (moved(span.from, shift), moved(span.to, shift))
  }

  match @original {
    :bed(bed) => :bed(RoundBed { ..bed, center: to })
    :wall(_) => wall_between(from, to)
    :shed(_) => shed_between(from, to)
  }
}

fn moved(point: Point, shift: Point) -> Point { Point(point.x + shift.x, point.y + shift.y) }
