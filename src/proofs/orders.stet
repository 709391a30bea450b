// Shows that the table of endings holds the counts that `meaning` defines.
part of orders

pub spec fn is_state(moves: Moves, done: PieceSet, last: Int) -> Bool {
  done.bits < 1 << moves.size() and 0 <= last < moves.size() and (done.bits == 0 or done.has(last))
}

pub spec fn may_move(moves: Moves, done: PieceSet, last: Int, next: Int) -> Bool {
  is_state(moves, done, last) and 0 <= next < moves.size() and moves.choices(done, last).has(next)
}

spec fn endings_of(moves: Moves, done: PieceSet, last: Int) -> Int {
  endings_below(moves, done, last, moves.size())
}

// The ways to finish from a state, if the next piece has to be below a limit.
spec fn endings_below(moves: Moves, done: PieceSet, last: Int, limit: Int) -> Int {
  decreases (max_pieces - done.size(), max(limit, 0))
  claim result >= 0

  if done.size() == moves.size() { return 1 }
  if limit <= 0 { return 0 }
  next = limit - 1
  lower = endings_below(moves, done, last, next)
  if not may_move(moves, done, last, next) { return lower }
  lower + endings_below(moves, done.plus(next), next, moves.size())
}

spec fn are_endings(moves: Moves, done: PieceSet, counts: ByPiece) -> Bool {
  every last in 0..moves.size() {
    if is_state(moves, done, last) { counts[last] == endings_of(moves, done, last) }
  }
}

spec fn chosen_sum(counts: ByPiece, chosen: PieceSet, limit: Int) -> Int {
  if limit <= 0 or limit > max_pieces { return 0 }
  chosen_sum(counts, chosen, limit - 1) + if chosen.has(limit - 1) { counts[limit - 1] } else { 0 }
}

proof fn sum_of_choices(moves: Moves, done: PieceSet, last: Int, onward: ByPiece, limit: Int) {
  require is_state(moves, done, last), done.size() != moves.size(), 0 <= limit <= max_pieces
  require every next in 0..moves.size() {
    if not done.has(next) { onward[next] == endings_of(moves, done.plus(next), next) }
  }

  decreases limit
  claim chosen_sum(onward, moves.choices(done, last), limit)
    == endings_below(moves, done, last, min(limit, moves.size()))

  if limit > 0 { sum_of_choices(moves, done, last, onward, limit - 1) }
}

pub proof fn start_is_a_state(moves: Moves, start: [Int]) {
  require works_so_far(moves.concert, start)
  claim is_state(moves, set_of(start), last_of(start)) and set_of(start).size() == start.size

  set_of_order(moves.concert, start)
}

pub proof fn one_more(moves: Moves, start: [Int], next: Int) {
  require works_so_far(moves.concert, start), start.size < moves.size(), 0 <= next < moves.size()
  claim may_move(moves, set_of(start), last_of(start), next)
    == works_so_far(moves.concert, start + [next])
  claim set_of(start + [next]) == set_of(start).plus(next) and last_of(start + [next]) == next
  claim may_move(moves, set_of(start), last_of(start), next)
    or count_from(moves.concert, start + [next]) == 0

  start_is_a_state(moves, start)
  choices_are_exact(moves, start, next)
  if not works_so_far(moves.concert, start + [next]) {
    meaning.a_fault_leaves_none(moves.concert, start + [next])
  }
}

proof fn endings_below_are_exact(moves: Moves, start: [Int], limit: Int) {
  require works_so_far(moves.concert, start), start.size < moves.size(), 0 <= limit <= moves.size()
  decreases (moves.size() - start.size, limit)
  claim endings_below(moves, set_of(start), last_of(start), limit)
    == range_list(0, limit).sum(next => count_from(moves.concert, start + [next]))

  start_is_a_state(moves, start)
  if limit > 0 {
    spec longer = start + [limit - 1]
    endings_below_are_exact(moves, start, limit - 1)
    one_more(moves, start, limit - 1)
    if works_so_far(moves.concert, longer) {
      start_is_a_state(moves, longer)
      meaning.count_at_the_ends(moves.concert, longer)
      if longer.size < moves.size() {
        endings_below_are_exact(moves, longer, moves.size())
        meaning.count_by_next(moves.concert, longer)
      }

      prove endings_of(moves, set_of(longer), limit - 1) == count_from(moves.concert, longer)
    }
  }
}

proof fn endings_are_exact(moves: Moves, start: [Int]) {
  require works_so_far(moves.concert, start), start.size <= moves.size()
  claim endings_of(moves, set_of(start), last_of(start)) == count_from(moves.concert, start)

  start_is_a_state(moves, start)
  if start.size < moves.size() {
    endings_below_are_exact(moves, start, moves.size())
    meaning.count_by_next(moves.concert, start)
  }
}
