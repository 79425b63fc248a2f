// Generated plans that crowd six fences into one corner of a garden, where they often meet, cross,
// line up and join the hedge.
import ./geometry { Point, Segment, is_clear }
import ./plan { Plan }

pub type Place = Int where 0 <= it < 49
pub type Decimeters = Int where 5 <= it <= 50
pub data Tangle { stake: Place, rope: Decimeters, ends: [(Place, Place); 6] }

fn peg_at(place: Place) -> Point { Point(place % 7 * 500, place / 7 * 500) }

// As on the page, no fence is empty or stands on the stake.
pub fn Tangle.plan(self) -> Plan {
  stake = Point(peg_at(@stake).x + 250, peg_at(@stake).y + 500)
  fences = @ends.map(((from, to)) => Segment(peg_at(from), peg_at(to)))
  Plan {
    stake,
    rope: @rope * 100,
    fences: fences.filter(fence => fence.from != fence.to and is_clear(stake, stake, [fence])),
  }
}
