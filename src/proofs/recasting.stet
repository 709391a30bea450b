// Shows that the table of endings holds the fewest clashes, and that clearing them is enough.
part of recasting

// The clashes that one move makes.
spec fn price(search: Search, done: PieceSet, last: Int, next: Int) -> Int {
  if done.size() == 0 or search.intermission == done.size() { return 0 }
  shared_count(search.concert, last, next)
}

spec fn fewest_of(search: Search, done: PieceSet, last: Int) -> Int? {
  fewest_below(search, done, last, search.moves.size())
}

// The fewest clashes to finish from a state, if the next piece has to be below a limit.
spec fn fewest_below(search: Search, done: PieceSet, last: Int, limit: Int) -> Int? {
  decreases (max_pieces - done.size(), max(limit, 0))

  if done.size() == search.moves.size() { return 0 }
  if limit <= 0 { return none }
  next = limit - 1
  lower = fewest_below(search, done, last, next)
  if not may_move(search.moves, done, last, next) { return lower }
  rest = fewest_below(search, done.plus(next), next, search.moves.size()) else return lower
  clashes = price(search, done, last, next) + rest
  if lower is some(fewest) and fewest <= clashes { lower } else { clashes }
}

// The same, if the next piece is given.
spec fn fewest_by(search: Search, done: PieceSet, last: Int, next: Int) -> Int? {
  if not may_move(search.moves, done, last, next) { return none }
  rest = fewest_of(search, done.plus(next), next) else return none
  price(search, done, last, next) + rest
}

// The fewest clashes in a lineup that has this start.
spec fn fewest_with(search: Search, start: [Int]) -> Int? {
  rest = fewest_of(search, set_of(start), last_of(start)) else return none
  clash_count(search.concert, start) + rest
}

spec fn are_endings(search: Search, done: PieceSet, fewest: ByPiece) -> Bool {
  every last in 0..search.moves.size() {
    if is_state(search.moves, done, last) { fewest[last] == fewest_of(search, done, last) }
  }
}

spec fn are_known(search: Search, endings: [ByPiece], from: Int) -> Bool {
  0 <= from
    and endings.size == 1 << search.moves.size()
    and every bits in from..endings.size { are_endings(search, PieceSet.of(bits), endings[bits]) }
}

proof fn no_move_is_better(search: Search, done: PieceSet, last: Int, next: Int, limit: Int) {
  require done.size() != search.moves.size(), 0 <= next < limit
  decreases limit
  claim if fewest_by(search, done, last, next) is some(clashes) {
    fewest_below(search, done, last, limit) is some(fewest) and fewest <= clashes
  }

  if next < limit - 1 { no_move_is_better(search, done, last, next, limit - 1) }
}

proof fn one_more_piece(search: Search, start: [Int], next: Int) {
  require works_so_far(search.moves.concert, start), start.size < search.moves.size()
  require 0 <= next < search.moves.size()
  claim may_move(search.moves, set_of(start), last_of(start), next)
    == works_so_far(search.moves.concert, start + [next])
  claim set_of(start + [next]) == set_of(start).plus(next) and last_of(start + [next]) == next
  claim clash_count(search.concert, start + [next])
    == clash_count(search.concert, start) + price(search, set_of(start), last_of(start), next)

  orders.start_is_a_state(search.moves, start)
  orders.one_more(search.moves, start, next)
}

proof fn starts_are_no_worse(search: Search, lineup: [Int], length: Int) {
  require works(search.moves.concert, lineup), 0 <= length <= lineup.size
  decreases lineup.size - length
  claim fewest_with(search, lineup[..length]) is some(fewest)
    and fewest <= clash_count(search.concert, lineup)

  spec start = lineup[..length]
  orders.start_is_a_state(search.moves, start)
  if length < lineup.size {
    spec next = lineup[length]
    starts_are_no_worse(search, lineup, length + 1)
    meaning.starts_work(search.moves.concert, lineup, length + 1)
    one_more_piece(search, start, next)
    no_move_is_better(search, set_of(start), last_of(start), next, search.moves.size())
  }
}

proof fn none_has_fewer(search: Search, lineup: [Int]) {
  require keeps_rules(search.concert, lineup)
  claim fewest_of(search, PieceSet {}, 0) is some(fewest)
    and fewest <= clash_count(search.concert, lineup)

  starts_are_no_worse(search, lineup, 0)
}

// Each dancer who has no time to change before this slot is listed, with the two pieces.
spec fn is_listed(concert: Concert, lineup: [Int], slot: Int, overlaps: [Overlap]) -> Bool {
  if not (0 < slot < lineup.size) or concert.intermission == slot { return true }
  (earlier, later) = (lineup[slot - 1], lineup[slot])
  every dancer: Text {
    if dances_in(concert, dancer, earlier) and dances_in(concert, dancer, later) {
      any overlap in overlaps {
        overlap.first == min(earlier, later)
          and overlap.second == max(earlier, later)
          and overlap.dancers.has(dancer)
      }
    }
  }
}

proof fn recasting_works(concert: Concert, lineup: [Int], overlaps: [Overlap], recast: Concert) {
  require keeps_rules(concert, lineup), is_recast(concert, overlaps, recast)
  require every slot in 1..lineup.size { is_listed(concert, lineup, slot, overlaps) }
  claim order_count(recast) > 0

  meaning.one_is_counted(recast, lineup)
}
