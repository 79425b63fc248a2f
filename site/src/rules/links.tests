import ./geometry { Point }
import ./layout { first_layout }
import ./report { Targets }
import ./sketches { Sketch }

const yard = "2,red_emperor-5000-4000-800,white_dream-8500-6500-500,wall-3500-2000-3500-6000,shed-7000-1000-9000-2500"

fn targets_of(text: Str) -> Targets? { Link.parse(text)?.level.challenge()?.targets }

test "gold is what the sender's plan mows, and the others are nine and eight tenths of it" {
  expect targets_of("friend:{yard}:4200-2000-4000") == Targets { bronze: 39, silver: 44, gold: 49 }
  expect targets_of("friend:2,red_emperor-5000-4000-800:1600-2000-4000")
    == Targets { bronze: 8, silver: 9, gold: 10 }

  // The bed is walled into its corner, and she mows all but the few tufts that are in there too.
  walled_in =
    "friend:0,ballerina-500-500-500,wall-0-1000-1000-1000,wall-1000-0-1000-1000:12000-5000-4000"
  expect targets_of(walled_in) == Targets { bronze: 79, silver: 89, gold: 99 }
}

test "only a plan that's fit to send makes a link in My Garden" {
  (rope, is_fit) = each((1500, false), (1600, true), (2300, true), (2400, false))
  link = Link.from(my_garden(first_layout), Plan { stake: Point(2000, 4000), rope })
  expect link?.write()
    == if is_fit { some("friend:2,red_emperor-5000-4000-800:{rope}-2000-4000") } else { none }
}

test "a link that's damaged, that breaks a limit or that can't be won is refused" {
  expect Link.parse("friend:{yard}:4200-2000-4000:4400-2000-4000") is not none
  text = each(
    "friend:{yard}:4400-2000-4000",
    "friend:{yard}:1000-2000-4000",
    "friend:{yard}:4200-3500-4000",
    "friend:{yard}:4200-2000-4000{"-0-0-250-0".repeat(3)}",
    "friend:{yard},wall-4250-2000-4250-6000:4200-2000-4000",
    "friend:{yard}:4200-2000-4000:",
    "friend:{yard}:4200-2000-4000:4000-5000-4000",
    "friend:{yard}:4200-2000-4000:borrowed:4000-2000-4000",
    "friend:{yard}",
    "friend:2000-2000-4000",
    "mine:2000-2000-4000",
    "mine:{yard}:4200-2000-4000",
    "cottage:{yard}:4200-2000-4000",
  )
  expect Link.parse(text) is none
}

test "a link that's cut between two fences opens as if it were whole" {
  cut = "friend:2,red_emperor-5000-4000-800:2000-2000-4000"
  expect targets_of("{cut}-1000-3000-1000-5000")?.gold == 14 and targets_of(cut)?.gold == 16
}

test "a link in any of the eight gardens is as it always was, and reads back" (seed: u64) {
  Sketch { level, plan } = Sketch(seed)
  link = Link { level, plan }
  expect link.write() == "{level.id()}:{notation.write_plan(plan)}"
  expect Link.parse(link.write()) == link
}

test "a link with any layout reads back, and so does the friend's reply" (seed: u64) {
  Sketch { level, plan } = Sketch.homemade(seed)
  for rope in [2000, 3000, plan.rope] {
    sent = Link.from(level, Plan { ..plan, rope }) else continue
    expect Link.parse(sent.write()) == sent and sent.level.garden == level.garden
    reply = Link { level: sent.level, plan }
    expect Link.parse(reply.write()) == reply
  }
}
