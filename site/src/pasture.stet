// The goat, from when she's let loose until the player goes back to the plan.
import ./controls
import ./game
import ./messages
import ./rules/grazing { Grazing }
import ./rules/lawn { Lawn }
import ./rules/levels { Level }
import ./rules/report { Report }
import ./scores
import ./sound
import ./survey

// She starts at a stroll and works up an appetite. These are in millimeters a millisecond.
const first_speed = 2.5
const top_speed = 11.0
const acceleration = 0.0014

// A hidden tab gets no frames, and she shouldn't leap ahead when it's shown again.
const longest_frame = 100.0

const plants_per_mouthful = 16

pub type Phase = planning | grazing | done

pub var outing: Grazing? = none

// She's always grazing the garden and the plan that are on the screen.
tested claim if @outing is some(outing) {
  outing.lawn.tether == survey.tether and outing.lawn.original == survey.plants
}

pub live phase: Phase = match @outing?.is_done {
  none => :planning
  some(false) => :grazing
  some(true) => :done
}

// This is a forecast until she's let loose, and then a running count.
pub live tally = if @outing is some(outing) { Report(outing.lawn) } else { Report(survey.outcome) }

// A grazing that's good enough for a rosette leads on, even if its plan is borrowed and wins none.
pub live next_garden: Level? = if @phase == :done
    and game.level.challenge() is some(challenge)
    and @tally.rosette(challenge.targets) is not none {
  game.level.next()
} else {
  none
}

// The grass is repainted, with a munch, once for each of these and not for every tuft.
pub live mouthfuls = (@outing?.lawn.eaten.size else 0) / plants_per_mouthful

pub fn prefers_stillness() -> Bool { Window.matches_media("(prefers-reduced-motion: reduce)") }

pub fn go_on() {
  match @phase {
    :planning => let_loose()
    :grazing => skip_to_end()
    :done => @outing = none
  }
}

fn let_loose() {
  controls.end(:moved_on)
  @outing = Grazing(Lawn(survey.tether, survey.plants), survey.waiting_rope)
  sound.bleat()
  if prefers_stillness() { skip_to_end() }
}

fn skip_to_end() {
  if edit @outing is some(outing) { outing.finish() }
  keep_score()
}

// The level and the entry are still those that she was let loose on, since nothing changes them
// while she's out.
fn keep_score() {
  if @phase == :done { scores.record(game.level, game.entry, @tally) }
}

pub fn move_to(level: Level) {
  @outing = none
  controls.set_laying_out(false)
  messages.dismiss()
  game.open(level)
}

// Another tab's edit waits while the goat is loose. It ends any drag or selection, since the
// fence that's held may have gone.
task follow_other_tabs {
  run while @phase == :planning and game.is_behind

  controls.end(:moved_on)
  game.catch_up()
}

task graze {
  run while @phase == :grazing

  var last_frame = await Window.next_frame(), speed = first_speed
  loop {
    now = await Window.next_frame()
    elapsed = min(now - last_frame, longest_frame)
    last_frame = now
    speed = min(speed + acceleration * elapsed, top_speed)
    if edit @outing is some(outing) { outing.walk((speed * elapsed).to_int_clamped()) }
    keep_score()
  }
}

task chew {
  run while @phase == :grazing and @mouthfuls > 0
  restart on @mouthfuls

  sound.munch()
}
