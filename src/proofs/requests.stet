// Facts about the orders that meet some of the requests.
part of requests

spec fn has_as_rules(
  concert: Concert,
  wishes: [Condition],
  chosen: [Int],
  stricter: Concert,
) -> Bool {
  are_requests(wishes, chosen)
    and identical(stricter.pieces, concert.pieces)
    and stricter.intermission == concert.intermission
    and stricter.rules == concert.rules + chosen.map(request => wishes[request])
}

proof fn as_rules(
  concert: Concert,
  wishes: [Condition],
  chosen: [Int],
  stricter: Concert,
  order: [Int],
) {
  require has_as_rules(concert, wishes, chosen, stricter)
  claim works(stricter, order) == suits(concert, wishes, chosen, order)

  meaning.more_rules(concert, stricter, chosen.map(request => wishes[request]), order)
}

proof fn count_as_rules(concert: Concert, wishes: [Condition], chosen: [Int], stricter: Concert) {
  require has_as_rules(concert, wishes, chosen, stricter)
  claim order_count(stricter) == orders_with(concert, wishes, chosen)

  spec all = lineups(concert.pieces.size, concert.pieces.size)
  prove every order in all {
    works(stricter, order) == suits(concert, wishes, chosen, order)
  } by {
    as_rules(concert, wishes, chosen, stricter, order)
  }

  count_same(all, order => works(stricter, order), order => suits(concert, wishes, chosen, order))
}

proof fn more_leave_fewer(concert: Concert, wishes: [Condition], few: [Int], more: [Int]) {
  require every request in few { more.has(request) }
  claim 0 <= orders_with(concert, wishes, more) <= orders_with(concert, wishes, few)

  prove every order in lineups(concert.pieces.size, concert.pieces.size) {
    if suits(concert, wishes, more, order) { suits(concert, wishes, few, order) }
  }
}

proof fn none_suits(concert: Concert, wishes: [Condition], chosen: [Int], order: [Int]) {
  claim if orders_with(concert, wishes, chosen) == 0 { not suits(concert, wishes, chosen, order) }

  if works(concert, order) { meaning.is_a_lineup(concert.pieces.size, order) }
}

proof fn stays_refused(concert: Concert, wishes: [Condition], granted: [Int], request: Int) {
  require 0 <= request < wishes.size

  spec tried = earlier_than(request, granted) + [request]

  require orders_with(concert, wishes, tried) <= 0

  claim every order: List<Int> {
    not (suits(concert, wishes, granted, order) and meets(concert, order, wishes[request]))
  } by {
    none_suits(concert, wishes, tried, order)
  }
}
