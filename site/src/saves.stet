// The gardens and their histories, as the browser keeps them for the next visit and for other tabs.
import json { Json }
import storage
import ./rules/entry { Entry }
import ./rules/history { History }
import ./rules/homemade
import ./rules/levels { Level, my_id }
import ./rules/links { Link }
import ./rules/save_keys { steps_key }
import ./rules/step { Step, layout_in }

type Histories = distinct Map<Text, History>
type OlderPlans = distinct Map<Text, Text>
Histories is Json
OlderPlans is Json

// Players' browsers have saves under these names, so they mustn't change.
live visited_id = storage.slot<Text>("garden", "")
live histories = storage.slot("drafts", Histories(Map()))

// A Friend's Garden is saved as a link to it, and is checked like one when it's read.
live friends_link = storage.slot<Text>("friend", "")

// Earlier versions of the page saved a plan by itself. It's read until its garden is next edited.
live older_plans = storage.slot("plans", OlderPlans(Map()))

pub live my_layout = layout_in(@histories.value.value.get(my_id)?.current else "")
pub live my_garden = homemade.my_garden(@my_layout)

live friends_gardens: List<Level> = if Link.parse(@friends_link.value) is some(link)
    and link.level.kind is :friends(_, _) {
  [link.level]
} else {
  []
}

pub live gardens = levels.all + [@my_garden] + @friends_gardens

pub fn garden_named(id: Str) -> Level {
  @gardens.first_where(it => it.id() == id) else levels.all[0]
}

pub fn last_visited() -> Level { garden_named(@visited_id.value) }

pub fn keep_visit(level: Level) { @visited_id.set(level.id()) }

// Whether this is a friend's garden, and either the first or one with another layout than the last.
pub fn is_new_layout(level: Level) -> Bool {
  level.kind is :friends(_, _) and not @friends_gardens.any(it => steps_key(it) == steps_key(level))
}

pub fn keep_friends_garden(sent: Level) {
  @friends_link.set(Link { level: sent, plan: none }.write())
}

pub fn history_of(level: Level) -> History {
  @histories.value.value.get(steps_key(level)) else History(
    @older_plans.value.value.get(level.id())
      else Step(level, Entry { plan: level.opening_plan }).write()
  )
}

// `change` is given the newest history, even if this tab has yet to hear of it.
pub fn change_history<R: Owned>(level: Level, change: pure fn(edit History) -> R) -> R {
  (key, first) = (steps_key(level), history_of(level))
  @histories.change(it => change(edit it.value.get_or_insert(key, first)))
}
