// Decides which requests are granted, and counts the orders that meet them. A request is named by
// its position in the list, and an earlier one wins when two can't both be met.
import ./concert { Concert, Condition }
import ./meaning { cell_count, sequences, meets, order_count, works }
import ./orders

part proofs/requests

pub type Verdict =
  | granted
  | impossible                  // It leaves no order, even alone.
  | blocked(rivals: List<Int>)  // It leaves no order together with these granted requests.

pub data Outcome { orders_alone: Int, verdict: Verdict }

pub data Ruling { outcomes: List<Outcome>, granted: List<Int> }

// Whether no order that works meets this condition.
pub spec fn cannot_be_met(concert: Concert, wish: Condition) -> Bool {
  every order: List<Int> { not (works(concert, order) and meets(concert, order, wish)) }
}

// Whether an order works, and meets each of the chosen requests.
pub spec fn suits(concert: Concert, wishes: [Condition], chosen: [Int], order: [Int]) -> Bool {
  works(concert, order) and every request, wish in wishes {
    if chosen.has(request) { meets(concert, order, wish) }
  }
}

pub spec fn orders_with(concert: Concert, wishes: [Condition], chosen: [Int]) -> Int {
  size = concert.pieces.size
  sequences(size, size).count(order => suits(concert, wishes, chosen, order))
}

// The number of those orders that put this piece in this slot.
pub spec fn cell_with(
  concert: Concert,
  wishes: [Condition],
  chosen: [Int],
  piece: Int,
  slot: Int,
) -> Int {
  size = concert.pieces.size
  sequences(size, size)
    .count(order => suits(concert, wishes, chosen, order) and order.get(slot) == piece)
}

pub spec fn are_requests(wishes: [Condition], chosen: [Int]) -> Bool {
  every request in chosen { 0 <= request < wishes.size }
}

pub spec fn earlier_than(request: Int, chosen: [Int]) -> List<Int> {
  chosen.filter(other => other < request)
}

pub spec fn apart_from(request: Int, chosen: [Int]) -> List<Int> {
  chosen.filter(other => other != request)
}

// The rivals leave no order for the kept requests, but would leave one if any of them gave way.
pub spec fn are_to_blame(
  concert: Concert,
  wishes: [Condition],
  rivals: [Int],
  kept: [Int],
) -> Bool {
  orders_with(concert, wishes, rivals + kept) == 0 and every spared in rivals {
    orders_with(concert, wishes, apart_from(spared, rivals) + kept) > 0
  }
}

pub fn decide(concert: Concert, wishes: [Condition]) -> Ruling {
  claim result.outcomes.size == wishes.size

  // A request is declared impossible when it leaves zero orders, and only then.
  claim every request, outcome in result.outcomes {
    outcome.orders_alone == orders_with(concert, wishes, [request])
      and (outcome.verdict is :impossible) == (outcome.orders_alone == 0)
  }

  // Nobody is told that a request is impossible when some order would have met it.
  claim every request, outcome in result.outcomes {
    if outcome.verdict is :impossible { cannot_be_met(concert, wishes[request]) }
  }

  // A request is granted just when it leaves an order together with the earlier granted ones.
  claim every request, outcome in result.outcomes {
    (outcome.verdict is :granted)
      == (orders_with(concert, wishes, earlier_than(request, result.granted) + [request]) > 0)
  }

  // Nobody is turned down while an order that keeps all that was granted would have met the
  // request.
  claim every request, outcome in result.outcomes {
    outcome.verdict is :granted or every order: List<Int> {
      not (suits(concert, wishes, result.granted, order) and meets(concert, order, wishes[request]))
    }
  } by {
    if outcome.verdict is not :granted { stays_refused(concert, wishes, result.granted, request) }
  }

  // A refusal names earlier, granted requests that really block it, and none that needn't be named.
  claim every request, outcome in result.outcomes {
    if outcome.verdict is :blocked(rivals) {
      are_to_blame(concert, wishes, rivals, [request])
        and every rival in rivals { rival < request and result.granted.has(rival) }
    }
  }

  // The granted requests are those with that verdict, and together they leave an order.
  claim are_requests(wishes, result.granted)
  claim every request, outcome in result.outcomes {
    (outcome.verdict is :granted) == result.granted.has(request)
  }

  claim result.granted.size == result.outcomes.count(outcome => outcome.verdict is :granted)
  claim result.granted.is_empty() or orders_with(concert, wishes, result.granted) > 0

  var outcomes = List<Outcome>(), granted = List<Int>()
  for request in 0..wishes.size {
    invariant outcomes.size == request
    invariant every earlier in granted { 0 <= earlier < request }

    prove earlier_than(request, granted) == granted
    outcome = judge(concert, wishes, granted, request)
    if outcome.verdict is :granted { granted.push(request) }
    outcomes.push(outcome)
  }

  Ruling { outcomes, granted }
}

fn judge(concert: Concert, wishes: [Condition], granted: [Int], request: Int) -> Outcome {
  require 0 <= request < wishes.size
  proved require every earlier in granted { 0 <= earlier < request }
  claim result.orders_alone == orders_with(concert, wishes, [request])
  claim (result.verdict is :impossible) == (result.orders_alone == 0)
  claim if result.verdict is :impossible { cannot_be_met(concert, wishes[request]) }
  claim (result.verdict is :granted) == (orders_with(concert, wishes, granted + [request]) > 0)
  claim if result.verdict is :blocked(rivals) {
    are_to_blame(concert, wishes, rivals, [request])
      and every rival in rivals { granted.has(rival) }
  }

  orders_alone = count_meeting(concert, wishes, [request])
  proof more_leave_fewer(concert, wishes, [request], granted + [request])
  prove every order: List<Int> {
    orders_alone != 0 or not (works(concert, order) and meets(concert, order, wishes[request]))
  } by {
    none_suits(concert, wishes, [request], order)
  }

  verdict: Verdict = if orders_alone == 0 {
    :impossible
  } else if count_meeting(concert, wishes, granted + [request]) > 0 {
    :granted
  } else {
    :blocked(find_rivals(concert, wishes, granted, [request]))
  }

  Outcome { orders_alone, verdict }
}

// Returns some candidates that leave no order together with the `kept` ones, and of which none can
// be left out. Each round searches for the shortest run of suspects that's enough, whose last must
// be a rival.
pub fn find_rivals(
  concert: Concert,
  wishes: [Condition],
  candidates: [Int],
  kept: [Int],
) -> List<Int> {
  proved require every candidate in candidates { not kept.has(candidate) }
  proved require orders_with(concert, wishes, candidates + kept) == 0
  claim are_to_blame(concert, wishes, result, kept)
  claim every rival in result { candidates.has(rival) }

  var conflict = copy kept, suspects = candidates.size
  spec var rivals = List<Int>()
  while count_meeting(concert, wishes, conflict) > 0 {
    invariant conflict == rivals + kept and every rival in rivals { candidates.has(rival) }

    // What's still suspected is enough to leave no order, and needs each rival that's been found.
    invariant 0 <= suspects <= candidates.size
      and are_narrowed(concert, wishes, candidates[..suspects], rivals, kept)

    spec suspected = candidates[..suspects]
    suspects = last_straw(concert, wishes, candidates[..suspects], conflict)
    proof one_more_rival(concert, wishes, suspected, suspects, rivals, kept)
    spec rivals = [candidates[suspects]] + rivals
    conflict.insert(0, candidates[suspects])
  }

  proof all_are_found(concert, wishes, candidates[..suspects], rivals, kept)
  copy conflict[..conflict.size - kept.size]
}

// Adding the suspects one by one to the chosen requests ends with no order. This returns the
// position of the one that removes the last, by binary search.
fn last_straw(concert: Concert, wishes: [Condition], suspects: [Int], chosen: [Int]) -> Int {
  proved require orders_with(concert, wishes, chosen) > 0
  proved require orders_with(concert, wishes, suspects + chosen) == 0
  claim 0 <= result < suspects.size
  claim orders_with(concert, wishes, suspects[..result] + chosen) > 0
  claim orders_with(concert, wishes, suspects[..result + 1] + chosen) == 0

  var too_few = 0, enough = suspects.size
  while enough - too_few > 1 {
    middle = (too_few + enough) / 2
    if count_meeting(concert, wishes, suspects[..middle] + chosen) > 0 {
      too_few = middle
    } else {
      enough = middle
    }
  }

  too_few
}

// Returns the concert with the chosen requests as rules.
pub fn meeting(concert: Concert, wishes: [Condition], chosen: [Int]) -> Concert {
  claim every order: List<Int> {
    works(result, order) == suits(concert, wishes, chosen, order)
  } by {
    as_rules(concert, wishes, chosen, result, order)
  }

  claim order_count(result) == orders_with(concert, wishes, chosen) by {
    count_as_rules(concert, wishes, chosen, result)
  }

  claim every piece in 0..concert.pieces.size {
    every slot in 0..concert.pieces.size {
      cell_count(result, piece, slot) == cell_with(concert, wishes, chosen, piece, slot)
    }
  } by {
    cell_as_rules(concert, wishes, chosen, result, piece, slot)
  }

  concert.with_rules(chosen.map(request => wishes[request]))
}

fn count_meeting(concert: Concert, wishes: [Condition], chosen: [Int]) -> Int {
  claim result == orders_with(concert, wishes, chosen)

  orders.count(meeting(concert, wishes, chosen))
}

// Returns how many orders meet the other granted requests. That isn't always what withdrawing this
// one would leave, since a request that it blocked might then be granted.
pub fn count_without(concert: Concert, wishes: [Condition], granted: [Int], request: Int) -> Int {
  claim result == orders_with(concert, wishes, apart_from(request, granted))

  count_meeting(concert, wishes, granted.filter(other => other != request))
}
