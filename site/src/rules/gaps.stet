// The gaps that the rope can pass through, but that are too narrow to see. They change no count.
import ./geometry { Point, Segment }

// No peg is exactly this far from a fence or a wall, so "nearer than" is the same as "within".
const narrow = 120

// The ends of these fences and walls that stop short of another of them.
pub fn narrow_gaps(lines: [Segment]) -> Set<Point> {
  claim every spot in result {
    stops_short(spot, lines) and any it in lines { ends_at(it, spot) }
  }

  claim every line in lines {
    every end in [line.from, line.to] { result.has(end) == stops_short(end, lines) }
  }

  ends = lines.map(line => line.from) + lines.map(line => line.to)
  Set.of(ends.filter(end => stops_short(end, lines)))
}

fn ends_at(line: Segment, spot: Point) -> Bool { line.from == spot or line.to == spot }

fn stops_short(end: Point, lines: [Segment]) -> Bool {
  lines.any(other => other.comes_within(narrow, end) and not is_joined(end, other, lines))
}

fn is_joined(end: Point, other: Segment, lines: [Segment]) -> Bool {
  lines.any(line => ends_at(line, end) and line.touches(other))
}
