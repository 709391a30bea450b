// Finds changes of which each alone would leave an order, where none works.
import ./concert { Concert }
import ./orders

// The conditions that leave no order are the concert's rules. The first `rule_count` are the
// producer's own, which could be dropped. One after those is the request, which has to be met.
pub data DeadEnd { concert: Concert, rule_count: Int } where 0 <= rule_count <= concert.rules.size

// A rule to drop, and the number of orders that this leaves.
pub data Waiver { rule: Int, orders: Int }

// Returns each rule whose removal alone would leave an order.
pub fn DeadEnd.waivers(self) -> List<Waiver> { waivers_among(@concert, 0, @rule_count) }

// If dropping all of these rules leaves no order, one count has cleared them all.
fn waivers_among(concert: Concert, start: Int, end: Int) -> List<Waiver> {
  require 0 <= start <= end <= concert.rules.size

  if start == end { return [] }
  count = orders.count(Concert { ..concert, rules: concert.rules[..start] + concert.rules[end..] })
  if count == 0 { return [] }
  if end - start == 1 { return [Waiver { rule: start, orders: count }] }
  middle = (start + end) / 2
  waivers_among(concert, start, middle) + waivers_among(concert, middle, end)
}
