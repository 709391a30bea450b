// Finds changes of which each alone would leave an order, where none works.
import ./concert { Concert }
import ./orders
import ./recasting { Overlap }
import ./requests

// The conditions that leave no order are the concert's rules. The first `rule_count` are the
// producer's own, which could be dropped. One after those is the request, which has to be met.
pub data DeadEnd { concert: Concert, rule_count: Int } where 0 <= rule_count <= concert.rules.size

pub type Recasting =
  | clear(List<Overlap>)
  | hopeless(blamed_rules: List<Int>)  // With no rules, the request leaves no lineup by itself.

// A rule to drop, and the number of orders that this leaves.
pub data Waiver { rule: Int, orders: Int }

// Another position for the intermission, and the number of orders that this leaves.
pub data Shift { after: Int, orders: Int }

pub fn DeadEnd.recasting(self) -> Recasting {
  if recasting.fewest_clashes(@concert) is some(overlaps) { return :clear(overlaps) }
  :hopeless(@blamed_rules())
}

// With no casts and no rules, every lineup is an order. So the conditions can be judged there as
// requests are.
fn DeadEnd.blamed_rules(self) -> List<Int> {
  bare = Concert { ..@concert.without_casts(), rules: [] }
  conditions = List.filled_by(@concert.rules.size, index => index)
  requests.find_rivals(bare, @concert.rules, conditions[..@rule_count], conditions[@rule_count..])
}

// Returns each rule whose removal alone would leave an order.
pub fn DeadEnd.waivers(self) -> List<Waiver> { waivers_among(@concert, 0, @rule_count) }

// If dropping all of these rules leaves no order, one count has cleared them all.
fn waivers_among(concert: Concert, start: Int, end: Int) -> List<Waiver> {
  require 0 <= start <= end <= concert.rules.size

  if start == end { return [] }
  count = orders.count(concert.without_rules(start, end))
  if count == 0 { return [] }
  if end - start == 1 { return [Waiver { rule: start, orders: count }] }
  middle = (start + end) / 2
  waivers_among(concert, start, middle) + waivers_among(concert, middle, end)
}

// Returns the nearest other position that would leave an order, or the earlier of two.
pub fn nearest_shift(concert: Concert) -> Shift? {
  positions = List.filled_by(concert.pieces.size - 1, index => index + 1)
  for after in positions.sorted_by(after => (half_slots_away(concert, after), after)) {
    if concert.intermission == after { continue }
    count = orders.count(concert.with_intermission(after))
    if count > 0 { return Shift { after, orders: count } }
  }

  none
}

// Without an intermission, this is from the middle of the show, which may be inside a piece.
fn half_slots_away(concert: Concert, after: Int) -> Int {
  from = if concert.intermission is some(present) { 2 * present } else { concert.pieces.size }
  (2 * after - from).abs()
}
