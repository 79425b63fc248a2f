// The algebra behind the proofs that lines touch just when they share a point.
part of geometry

proof fn ends_straddle(a: Segment, b: Segment, s: Int, t: Int, n: Int) {
  require meet(a, b, s, t, n)
  claim not a.has_to_one_side(b)

  // x and y are n times the shared point's offset from a's start.
  (dx, dy) = (a.to.x - a.from.x, a.to.y - a.from.y)
  x = (b.from.x - a.from.x) * (n - t) + (b.to.x - a.from.x) * t
  y = (b.from.y - a.from.y) * (n - t) + (b.to.y - a.from.y) * t

  // That point is on a's line, so its side is zero.
  prove x == dx * s and y == dy * s
  prove dx * y - dy * x == 0

  // Its side is also a weighted mean of the sides of b's ends, so those can't have the same sign.
  prove a.side_of(b.from) * (n - t) + a.side_of(b.to) * t == dx * y - dy * x
}

proof fn they_meet_at(a: Segment, b: Segment, at: Meeting) {
  require meet(a, b, at.s, at.t, at.n)
  claim have_a_meeting(a, b)
}

// Each line is cut in the ratio of its ends' distances from the other.
proof fn slanted_lines_cross(a: Segment, b: Segment) {
  require not a.has_to_one_side(b) and not b.has_to_one_side(a)
  require a.side_of(b.from) != a.side_of(b.to)
  claim have_a_meeting(a, b)

  (s, t, n) = (b.side_of(a.from), -a.side_of(b.from), a.side_of(b.to) - a.side_of(b.from))
  prove n - s == -b.side_of(a.to)
  prove a.from.x * (n - s) + a.to.x * s == b.from.x * (n - t) + b.to.x * t
  prove a.from.y * (n - s) + a.to.y * s == b.from.y * (n - t) + b.to.y * t
  if n > 0 {
    they_meet_at(a, b, Meeting { s, t, n })
  } else {
    they_meet_at(a, b, Meeting { s: -s, t: -t, n: -n })
  }
}

// All four ends are in line, and one of them is on the other segment.
proof fn parallel_lines_overlap(a: Segment, b: Segment) {
  require a.touches(b) and a.side_of(b.from) == a.side_of(b.to)
  claim have_a_meeting(a, b)

  prove b.side_of(a.from) == b.side_of(a.to)

  an_end_is_on_the_other(a, b)
  if is_on(b.from, a) {
    (s, n) = fraction_along(a, b.from)
    they_meet_at(a, b, Meeting { s, t: 0, n })
  } else if is_on(b.to, a) {
    (s, n) = fraction_along(a, b.to)
    they_meet_at(a, b, Meeting { s, t: n, n })
  } else {
    (t, n) = fraction_along(b, a.from)
    they_meet_at(a, b, Meeting { s: 0, t, n })
  }
}

spec fn is_on(point: Point, a: Segment) -> Bool {
  a.side_of(point) == 0
    and min(a.from.x, a.to.x) <= point.x <= max(a.from.x, a.to.x)
    and min(a.from.y, a.to.y) <= point.y <= max(a.from.y, a.to.y)
}

spec fn fraction_along(a: Segment, point: Point) -> (Int, Int) {
  claim if is_on(point, a) { meet(a, Segment(point, point), result.0, 0, result.1) }

  if a.from.x != a.to.x {
    return ((point.x - a.from.x).abs(), (a.to.x - a.from.x).abs())
  }

  ((point.y - a.from.y).abs(), max((a.to.y - a.from.y).abs(), 1))
}

proof fn an_end_is_on_the_other(a: Segment, b: Segment) {
  require not a.is_left_of_or_above(b) and not b.is_left_of_or_above(a)
  require a.side_of(b.from) == 0 and a.side_of(b.to) == 0
  require b.side_of(a.from) == 0 and b.side_of(a.to) == 0
  claim is_on(b.from, a) or is_on(b.to, a) or is_on(a.from, b)
}

// These two are about a line that starts at (x, y) and runs by (dx, dy), and how near it gets to
// (0, 0). `least` is the square of a distance.
spec fn keeps_off(x: Int, y: Int, dx: Int, dy: Int, s: Int, n: Int, least: Int) -> Bool {
  (x * n + dx * s) * (x * n + dx * s) + (y * n + dy * s) * (y * n + dy * s) >= least * n * n
}

proof fn heading_away(x: Int, y: Int, dx: Int, dy: Int, s: Int, n: Int, least: Int) {
  require s >= 0 and n > 0 and x * dx + y * dy >= 0 and x * x + y * y >= least
  claim keeps_off(x, y, dx, dy, s, n, least)
}

proof fn passing_by(x: Int, y: Int, dx: Int, dy: Int, s: Int, n: Int, least: Int) {
  require dx * dx + dy * dy > 0
  require (dy * x - dx * y) * (dy * x - dx * y) >= least * (dx * dx + dy * dy)
  claim keeps_off(x, y, dx, dy, s, n, least)

  (across, down, square) = (x * n + dx * s, y * n + dy * s, dx * dx + dy * dy)
  (aside, along) = (dy * x - dx * y, across * dx + down * dy)

  // This is Pythagoras: the distance has a part that's aside from the line, and a part along it.
  prove (across * across + down * down) * square == aside * aside * (n * n) + along * along
  prove aside * aside * (n * n) >= least * square * (n * n)
  prove along * along >= 0
}
