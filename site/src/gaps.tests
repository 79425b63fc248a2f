// The marks where a post or a wall's end stops short.
import random { Rng }
import test_tabs { BrowserTab, role, wait }
import ./hands {
  color_of, contents, drag, graze_at_once, open_garden, open_my_garden, start_drag, text_of,
}
import ./rules/geometry { Point, Segment }

with test_tabs

const leaky_link = "/#friend:2,red_emperor-750-750-500,wall-0-2250-5750-750:2500-2000-6000:12000-1000-4000-3750-0-3750-1250"

fn gaps_told(tab: BrowserTab) -> List<Text> {
  contents(tab).split_text(" There's a narrow gap at ").list()[1..].map(it => Text(it))
}

// The mark is the only thing in the picture that's magenta, and it goes all round its spot.
fn shows_mark(tab: BrowserTab, x: Int, y: Int) -> Bool {
  wait(100ms)
  [(-1, -1), (1, -1), (-1, 1), (1, 1)].all(((right, down)) => {
    color = color_of(tab, "#scene", x + 140 * right, y + 140 * down)
    color.r > 230 and color.g < 60 and color.b > 180
  })
}

test "a post that stops short inside a wall's stones is marked, until it's dragged across" {
  set_time_limit(120s)
  tab = open_garden(address: leaky_link)
  expect gaps_told(tab) == ["(3.75, 1.25)."] and shows_mark(tab, 3750, 1250)
  expect text_of(tab, "#score b, #danger") == "100% | She can reach 7 tulips!"
  drag(tab, (3750, 1250), (3750, 1500))
  expect gaps_told(tab) == [] and not shows_mark(tab, 3750, 1250)
  graze_at_once(tab)
  expect text_of(tab, "#score b, #tufts, #lost b")
    == "93% | 1,813 eaten + 133 standing = 1,946 tufts | None"
}

test "a fence or a wall is marked as it's drawn, and isn't if it crosses or ends farther off" {
  set_time_limit(120s)
  (tab, is_wall) = (open_my_garden(), each(false, true))
  if is_wall {
    for button in ["Lay out", "Add a wall"] { tab.click(button) }
  }

  drag(tab, (1000, 1000), (2750, 1750))
  for (from, to, is_short) in [(2500, 1250, true), (2500, 1500, false), (250, 1250, false)] {
    if is_wall { tab.click("Add a wall") }
    start_drag(tab, (1500, from), (1500, to))
    expect shows_mark(tab, 1500, to) == is_short
    tab.pointer_up()
    expect gaps_told(tab).join("") == if is_short { "(1.50, 1.25)." } else { "" }
    expect shows_mark(tab, 1500, to) == is_short
    tab.click("Undo")
  }
}

test "the mark goes while she's loose, and the help explains it" {
  set_time_limit(120s)
  tab = open_garden(address: leaky_link)
  graze_at_once(tab)
  expect gaps_told(tab) == [] and not shows_mark(tab, 3750, 1250)
  expect text_of(tab, "#score b, #lost b") == "100% | 7"
  tab.click("Try again")
  expect shows_mark(tab, 3750, 1250)
  tab.click("How to play")
  expect tab.has_text(role(:dialog), "A pink diamond marks a narrow gap")
}

// These are crowded into one corner, where they often meet, cross and just miss.
fn crowded_lines(count: Int, edit rng: Rng) -> List<Segment> {
  var lines = List<Segment>()
  while lines.size < count {
    [x1, y1, x2, y2] = List.filled_by(4, _ => 250 + 250 * rng.below(6)) else panic("there are four")
    if (x1, y1) != (x2, y2) { lines.push(Segment(Point(x1, y1), Point(x2, y2))) }
  }

  lines
}

// This is a slow model, from README.md's words for a narrow gap.
fn short_stops(lines: [Segment]) -> Set<Point> {
  var stops = Set<Point>()
  for other in lines {
    for end in lines.flat_map(it => [it.from, it.to]) {
      ending_there = lines.filter(it => it.from == end or it.to == end)
      is_joined = ending_there.any(it => it.touches(other))
      if other.distance_to(end) <= 120.0 and not is_joined { stops.add(end) }
    }
  }

  stops
}

fn figures_of(line: Segment) -> Text { "-{line.from.x}-{line.from.y}-{line.to.x}-{line.to.y}" }

fn in_meters(length: Int) -> Text { (F64(length) / 1000.0).to_fixed(2) }

test "among any walls and fences, each end that stops short is marked and told once, and no other" {
  set_time_limit(240s)
  tab = open_garden()
  var rng = random.new(1), seen = 0
  for _ in 0..20 {
    (walls, fences) = (crowded_lines(rng.below(7), edit rng), crowded_lines(rng.below(9), edit rng))
    layout = "8,ballerina-9000-1000-500{walls.map(it => ",wall{figures_of(it)}").join("")}"
    tab.visit("/#friend:{layout}:2000-6000-5000:2000-6000-5000{fences.map(figures_of).join("")}")
    var expected = List<Text>()
    for stop in short_stops(walls + fences) {
      expected.push("({in_meters(stop.x)}, {in_meters(stop.y)}).")
      expect shows_mark(tab, stop.x, stop.y)
    }

    expect gaps_told(tab).sorted() == expected.sorted()
    seen += expected.size
  }

  expect seen > 30
}
