// Facts about the orders that meet some of the requests.
part of requests

spec fn has_as_rules(
  concert: Concert,
  wishes: [Condition],
  chosen: [Int],
  stricter: Concert,
) -> Bool {
  are_requests(wishes, chosen)
    and identical(stricter.pieces, concert.pieces)
    and stricter.intermission == concert.intermission
    and stricter.rules == concert.rules + chosen.map(request => wishes[request])
}

proof fn as_rules(
  concert: Concert,
  wishes: [Condition],
  chosen: [Int],
  stricter: Concert,
  order: [Int],
) {
  require has_as_rules(concert, wishes, chosen, stricter)
  claim works(stricter, order) == suits(concert, wishes, chosen, order)

  meaning.more_rules(concert, stricter, chosen.map(request => wishes[request]), order)
}

proof fn count_as_rules(concert: Concert, wishes: [Condition], chosen: [Int], stricter: Concert) {
  require has_as_rules(concert, wishes, chosen, stricter)
  claim order_count(stricter) == orders_with(concert, wishes, chosen)

  spec all = sequences(concert.pieces.size, concert.pieces.size)
  prove every order in all {
    works(stricter, order) == suits(concert, wishes, chosen, order)
  } by {
    as_rules(concert, wishes, chosen, stricter, order)
  }
}

proof fn cell_as_rules(
  concert: Concert,
  wishes: [Condition],
  chosen: [Int],
  stricter: Concert,
  piece: Int,
  slot: Int,
) {
  require has_as_rules(concert, wishes, chosen, stricter)
  claim cell_count(stricter, piece, slot) == cell_with(concert, wishes, chosen, piece, slot)

  spec all = sequences(concert.pieces.size, concert.pieces.size)
  prove every order in all {
    works(stricter, order) == suits(concert, wishes, chosen, order)
  } by {
    as_rules(concert, wishes, chosen, stricter, order)
  }
}

pub proof fn with_no_requests(concert: Concert, wishes: [Condition]) {
  claim orders_with(concert, wishes, []) == order_count(concert)
}

pub proof fn more_leave_fewer(concert: Concert, wishes: [Condition], few: [Int], more: [Int]) {
  require every request in few { more.has(request) }
  claim 0 <= orders_with(concert, wishes, more) <= orders_with(concert, wishes, few)

  prove every order in sequences(concert.pieces.size, concert.pieces.size) {
    if suits(concert, wishes, more, order) { suits(concert, wishes, few, order) }
  }
}

pub proof fn none_suits(concert: Concert, wishes: [Condition], chosen: [Int], order: [Int]) {
  claim if orders_with(concert, wishes, chosen) == 0 { not suits(concert, wishes, chosen, order) }

  if works(concert, order) { meaning.is_a_sequence(concert.pieces.size, order) }
}

proof fn stays_refused(concert: Concert, wishes: [Condition], granted: [Int], request: Int) {
  require 0 <= request < wishes.size

  spec tried = earlier_than(request, granted) + [request]

  require orders_with(concert, wishes, tried) <= 0

  claim every order: List<Int> {
    not (suits(concert, wishes, granted, order) and meets(concert, order, wishes[request]))
  } by {
    none_suits(concert, wishes, tried, order)
  }
}

// The suspects and the rivals so far leave no order, and wouldn't without any one of the rivals.
spec fn are_narrowed(
  concert: Concert,
  wishes: [Condition],
  suspects: [Int],
  rivals: [Int],
  kept: [Int],
) -> Bool {
  orders_with(concert, wishes, suspects + (rivals + kept)) == 0 and every spared in rivals {
    orders_with(concert, wishes, apart_from(spared, suspects + rivals) + kept) > 0
  }
}

proof fn one_more_rival(
  concert: Concert,
  wishes: [Condition],
  suspects: [Int],
  at: Int,
  rivals: [Int],
  kept: [Int],
) {
  require 0 <= at < suspects.size, are_narrowed(concert, wishes, suspects, rivals, kept)
  require orders_with(concert, wishes, suspects[..at] + (rivals + kept)) > 0
  require orders_with(concert, wishes, suspects[..at + 1] + (rivals + kept)) <= 0

  spec more = [suspects[at]] + rivals
  claim are_narrowed(concert, wishes, suspects[..at], more, kept)

  prove suspects[..at] + (more + kept) == suspects[..at + 1] + (rivals + kept)
  prove every spared in more {
    orders_with(concert, wishes, apart_from(spared, suspects[..at] + more) + kept) > 0
  } by {
    spec rest = apart_from(spared, suspects[..at] + more) + kept
    if spared == suspects[at] {
      more_leave_fewer(concert, wishes, rest, suspects[..at] + (rivals + kept))
    } else {
      more_leave_fewer(concert, wishes, rest, apart_from(spared, suspects + rivals) + kept)
    }
  }
}

proof fn all_are_found(
  concert: Concert,
  wishes: [Condition],
  suspects: [Int],
  rivals: [Int],
  kept: [Int],
) {
  require are_narrowed(concert, wishes, suspects, rivals, kept)
  require orders_with(concert, wishes, rivals + kept) <= 0
  claim are_to_blame(concert, wishes, rivals, kept)

  prove every spared in rivals {
    orders_with(concert, wishes, apart_from(spared, rivals) + kept) > 0
  } by {
    more_leave_fewer(
      concert,
      wishes,
      apart_from(spared, rivals) + kept,
      apart_from(spared, suspects + rivals) + kept,
    )
  }
}
