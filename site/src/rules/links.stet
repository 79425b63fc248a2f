// What comes after the # in a link. README.md gives the form.
import ./homemade { can_be_won, friends_garden, is_fit_to_send, my_garden }
import ./layout { is_sound }
import ./levels { Level, friends_id }
import ./notation
import ./plan { Plan, keeps_limits }

// A link opens a garden, and may lend a plan for it.
pub data Link { level: Level, plan: Plan? }

// What a link that's copied in this garden opens. It's none if the plan isn't fit to send.
pub fn Link.from(level: Level, plan: Plan) -> Link? {
  claim if level.kind is :mine(layout) {
    (result is none) == not (is_sound(layout) and is_fit_to_send(plan, layout))
  } else {
    result == Link { level, plan }
  }

  :mine(layout) = level.kind else return Link { level, plan }
  Link { level: try friends_garden(layout, plan), plan: none }
}

pub fn Link.write(self) -> Text {
  var parts: List<Text> = [@level.id()]
  if @level.kind is :friends(layout, challenge) {
    parts.extend([notation.write_layout(layout), notation.write_plan(challenge.gardeners_plan)])
  }

  if @plan is some(plan) { parts.push(notation.write_plan(plan)) }
  parts.join(":")
}

// This is none for a link that's been chewed.
pub fn Link.parse(text: Str) -> Link? {
  claim if result is some(link) {
    match link.level.kind {
      :gardeners(_, _) => levels.all.has(link.level)
      :friends(layout, _) => is_sound(layout) and can_be_won(link.level)
      :mine(_) => false
    }
  }

  claim if result is some(link) { link.level.id() != "mine" and not link.level.id().has(':') }
  claim if result is some(link) and link.plan is some(plan) {
    keeps_limits(plan, link.level.garden, link.level.fence_allowance)
  }

  match text.split(':').list() {
    [id, layout, gardeners] if id == friends_id => Link {
      level: try sent_garden(layout, gardeners),
      plan: none,
    }
    [id, layout, gardeners, plan] if id == friends_id =>
      lending(plan, try sent_garden(layout, gardeners))
    [id, plan] => lending(plan, try levels.find(id))
    else => none
  }
}

fn sent_garden(layout_text: Str, plan_text: Str) -> Level? {
  layout = try notation.parse_layout(layout_text)
  friends_garden(layout, try notation.parse_plan(plan_text, my_garden(layout)))
}

fn lending(text: Str, level: Level) -> Link? {
  Link { level, plan: try notation.parse_plan(text, level) }
}
