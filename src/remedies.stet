// Finds changes of which each alone would leave an order, where none works.
import ./concert { Concert, Condition }
import ./meaning { has_no_dancers, is_lineup, sequences, meets, order_count, same_slots, works }
import ./orders
import ./recasting { Overlap, are_fewest, has_no_lineup }
import ./requests { apart_from, orders_with, suits }

part proofs/remedies

// The conditions that leave no order are the concert's rules. The first `rule_count` are the
// producer's own, which could be dropped. One after those is the request, which has to be met.
pub data DeadEnd { concert: Concert, rule_count: Int } where 0 <= rule_count <= concert.rules.size

pub type Recasting =
  | clear(List<Overlap>)
  | hopeless(blamed_rules: List<Int>)  // None is blamed if the request alone leaves no lineup.

// A rule to drop, and the number of orders that this leaves.
pub data Waiver { rule: Int, orders: Int }

// Another position for the intermission, and the number of orders that this leaves.
pub data Shift { after: Int, orders: Int }

// Whether some lineup keeps the chosen rules, and the request if there is one.
pub spec fn leaves_a_lineup(dead_end: DeadEnd, chosen: [Int]) -> Bool {
  any lineup: List<Int> { keeps_chosen(dead_end, chosen, lineup) }
}

pub spec fn keeps_chosen(dead_end: DeadEnd, chosen: [Int], lineup: [Int]) -> Bool {
  is_lineup(dead_end.concert, lineup) and every index, condition in dead_end.concert.rules {
    if chosen.has(index) or index >= dead_end.rule_count {
      meets(dead_end.concert, lineup, condition)
    }
  }
}

// These rules leave no lineup, and without any one of them the rest would leave one.
pub spec fn are_blamed(dead_end: DeadEnd, rules: [Int]) -> Bool {
  not leaves_a_lineup(dead_end, rules) and every spared in rules {
    0 <= spared < dead_end.rule_count and leaves_a_lineup(dead_end, apart_from(spared, rules))
  }
}

pub spec fn is_right_recasting(dead_end: DeadEnd, found: Recasting) -> Bool {
  match found {
    :clear(overlaps) =>
      are_fewest(dead_end.concert, overlaps) and not has_no_lineup(dead_end.concert)
    :hopeless(rules) => has_no_lineup(dead_end.concert) and are_blamed(dead_end, rules)
  }
}

pub spec fn orders_without(concert: Concert, rule: Int) -> Int {
  if not (0 <= rule < concert.rules.size) { return 0 }
  order_count(Concert { ..concert, rules: concert.rules.without(rule) })
}

// Of the rules from `start` up to `end`, they're just those whose removal leaves an order, in turn
// and with exact counts.
pub spec fn are_waivers(concert: Concert, start: Int, end: Int, waivers: [Waiver]) -> Bool {
  (every waiver in waivers {
    start <= waiver.rule < end and 0 < waiver.orders == orders_without(concert, waiver.rule)
  })
    and (every at in 1..waivers.size { waivers[at - 1].rule < waivers[at].rule })
    and every rule in start..end {
      if orders_without(concert, rule) > 0 {
        any waiver in waivers { waiver.rule == rule }
      }
    }
}

// Whether this is another position for the intermission, and leaves an order.
pub spec fn is_a_way_out(concert: Concert, after: Int) -> Bool {
  0 < after < concert.pieces.size
    and concert.intermission != after
    and order_count(Concert { ..concert, intermission: after }) > 0
}

// One position is preferred to a later one if the point to be near is at most halfway to that.
pub spec fn is_preferred(concert: Concert, after: Int, other: Int) -> Bool {
  twice_the_aim = if concert.intermission is some(at) { at + at } else { concert.pieces.size }
  if after < other { twice_the_aim <= after + other } else { twice_the_aim > after + other }
}

pub spec fn is_nearest_shift(concert: Concert, found: Shift?) -> Bool {
  (if found is some(shift) {
    is_a_way_out(concert, shift.after)
      and shift.orders == order_count(Concert { ..concert, intermission: shift.after })
  })
    and every other in 1..concert.pieces.size {
      if is_a_way_out(concert, other) {
        found is some(shift) and (shift.after == other or is_preferred(concert, shift.after, other))
      }
    }
}

pub fn DeadEnd.of(concert: Concert, request: Condition?) -> DeadEnd {
  claim identical(result.concert.pieces, concert.pieces)
  claim result.concert.intermission == concert.intermission
  claim result.concert.rules
    == if request is some(wish) { concert.rules + [wish] } else { concert.rules }
  claim result.rule_count == concert.rules.size

  stricter = if request is some(wish) { concert.with_rules([wish]) } else { concert }
  DeadEnd { concert: stricter, rule_count: concert.rules.size }
}

pub fn DeadEnd.recasting(self) -> Recasting {
  claim is_right_recasting(self, result)

  if recasting.fewest_clashes(@concert) is some(overlaps) { return :clear(overlaps) }
  :hopeless(@blamed_rules())
}

// With no casts and no rules, every lineup is an order. So the conditions can be judged there as
// requests are.
fn DeadEnd.blamed_rules(self) -> List<Int> {
  proved require has_no_lineup(@concert)
  claim are_blamed(self, result)

  bare = Concert { ..@concert.without_casts(), rules: [] }
  positions = List.filled_by(@concert.rules.size, index => index)
  (rule_positions, request_positions) = (positions[..@rule_count], positions[@rule_count..])

  prove stands_for(self, bare, request_positions)
  prove not leaves_a_lineup(self, rule_positions)
  blamed = requests.find_rivals(bare, @concert.rules, rule_positions, request_positions)
  proof counts_lineups(self, bare, request_positions, blamed)

  blamed
}

// Returns each rule whose removal alone would leave an order.
pub fn DeadEnd.waivers(self) -> List<Waiver> {
  claim are_waivers(@concert, 0, @rule_count, result)

  waivers_among(@concert, 0, @rule_count)
}

// If dropping all of these rules leaves no order, one count has cleared them all.
fn waivers_among(concert: Concert, start: Int, end: Int) -> List<Waiver> {
  require 0 <= start <= end <= concert.rules.size
  claim are_waivers(concert, start, end, result)

  if start == end { return [] }
  eased = concert.without_rules(start, end)
  count = orders.count(eased)
  prove every rule in start..end { orders_without(concert, rule) <= count } by {
    fewer_rules_leave_more(concert, eased, start, end, rule)
  }

  if count == 0 { return [] }
  if end - start == 1 { return [Waiver { rule: start, orders: count }] }
  middle = (start + end) / 2
  waivers_among(concert, start, middle) + waivers_among(concert, middle, end)
}

// Returns the nearest other position that would leave an order, or the earlier of two.
pub fn nearest_shift(concert: Concert) -> Shift? {
  claim is_nearest_shift(concert, result)

  var positions = List.filled_by(concert.pieces.size - 1, index => index + 1)
  prove every after in 1..concert.pieces.size { positions[after - 1] == after }
  positions.sort_by(after => (half_slots_away(concert, after), after))
  prove every after in 1..concert.pieces.size { positions.has(after) }
  for at, after in positions {
    invariant every tried in positions[..at] { not is_a_way_out(concert, tried) }

    if concert.intermission == after { continue }
    count = orders.count(concert.with_intermission(after))
    if count > 0 { return Shift { after, orders: count } }
  }

  none
}

// Without an intermission, this is from the middle of the show, which may be inside a piece.
fn half_slots_away(concert: Concert, after: Int) -> Int {
  from = if concert.intermission is some(present) { 2 * present } else { concert.pieces.size }
  (2 * after - from).abs()
}
