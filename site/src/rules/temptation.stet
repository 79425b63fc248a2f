// While the player plans, the goat strains toward the nearest tulip, which shows up the plan's
// weakest spot.
import ./lawn { Plant, is_tuft }
import ./tether { Tether, is_laid }
import ./way { Way }

// If she could have the tulip, she's held this far back from it until she's let loose.
const held_back = 300

pub fn way_to_nearest_tulip(tether: Tether, plants: [Plant]) -> Way? {
  tulips = plants.filter(plant => not is_tuft(plant))
  tulips.filter_map(tulip => tether.way_to(tulip.at)).min_by(way => way.length)
}

// How her rope lies while she waits. With every tulip fenced off, she makes for the farthest post.
pub fn waiting_rope(tether: Tether, to_tulip: Way?) -> Way {
  claim is_laid(result, tether.stake, tether.fences) and result.length <= tether.rope

  at_stake = Way(tether.stake)
  wanted = to_tulip else tether.anchors.max_by(way => way.length) else at_stake
  rope = wanted.cut_to(min(wanted.length - held_back, tether.rope))
  if tether.allows(rope) { return rope }

  // Rounding has put her on a fence that she's walking beside, so she waits at the bend before it.
  shorter = Way.through(rope.points[..max(rope.points.size - 1, 1)])
  if tether.allows(shorter) { shorter } else { at_stake }
}
