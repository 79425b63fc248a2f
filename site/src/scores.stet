// The best scores, which the browser keeps.
import json { Json }
import storage
import ./rules/entry { Entry }
import ./rules/levels { Level }
import ./rules/report { Report }
import ./rules/save_keys { score_key }

type BestPercents = distinct Map<Text, Int>
BestPercents is Json

live best_percents = storage.slot("best", BestPercents(Map()))

// The most of a lawn that has been mown with no tulip lost, on a plan of the player's own.
pub fn best_in(level: Level) -> Int? { @best_percents.value.value.get(score_key(level)) }

pub fn record(level: Level, entry: Entry, report: Report) {
  percent = entry.score(report) else return
  key = score_key(level)
  @best_percents.change(it => it.value[key] = max(percent, it.value.get(key) else 0))
}
