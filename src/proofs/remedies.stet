// Relates the counts that the searches use to the lineups and orders that the advice is about.
part of remedies

// `bare` is the concert with no casts or rules, and `request_positions` says where the request is
// among the conditions. It's empty if there's no request.
spec fn stands_for(dead_end: DeadEnd, bare: Concert, request_positions: [Int]) -> Bool {
  same_slots(dead_end.concert, bare)
    and has_no_dancers(bare)
    and bare.rules.is_empty()
    and every index in 0..dead_end.concert.rules.size {
      request_positions.has(index) == (index >= dead_end.rule_count)
    }
}

proof fn counts_lineups(dead_end: DeadEnd, bare: Concert, request_positions: [Int], chosen: [Int]) {
  require stands_for(dead_end, bare, request_positions)

  spec conditions = dead_end.concert.rules
  claim (orders_with(bare, conditions, chosen + request_positions) == 0)
    == not leaves_a_lineup(dead_end, chosen)

  prove every lineup: List<Int> {
    if keeps_chosen(dead_end, chosen, lineup) {
      orders_with(bare, conditions, chosen + request_positions) != 0
    }
  } by {
    suits_when_kept(dead_end, bare, request_positions, chosen, lineup)
    requests.none_suits(bare, conditions, chosen + request_positions, lineup)
  }

  prove every lineup in sequences(bare.pieces.size, bare.pieces.size) {
    if suits(bare, conditions, chosen + request_positions, lineup) {
      leaves_a_lineup(dead_end, chosen)
    }
  }
}

proof fn suits_when_kept(
  dead_end: DeadEnd,
  bare: Concert,
  request_positions: [Int],
  chosen: [Int],
  lineup: [Int],
) {
  require stands_for(dead_end, bare, request_positions)
  claim suits(bare, dead_end.concert.rules, chosen + request_positions, lineup)
    == keeps_chosen(dead_end, chosen, lineup)
}

proof fn fewer_rules_leave_more(concert: Concert, eased: Concert, start: Int, end: Int, rule: Int) {
  require 0 <= start <= rule < end <= concert.rules.size
  require identical(eased.pieces, concert.pieces), eased.intermission == concert.intermission
  require eased.rules == concert.rules[..start] + concert.rules[end..]
  claim orders_without(concert, rule) <= order_count(eased)

  spec stricter = Concert { ..concert, rules: concert.rules.without(rule) }
  prove every order in sequences(concert.pieces.size, concert.pieces.size) {
    if works(stricter, order) { works(eased, order) }
  } by {
    meaning.casts_are_ignored(stricter, eased, order)
  }
}
