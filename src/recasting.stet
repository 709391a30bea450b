// Finds a lineup that keeps the rules with the fewest clashes. As in counting, how a lineup can go
// on depends only on which pieces have run and which ran last, so it's enough to know the fewest
// clashes with which each of those states can be finished.
import ./concert { Concert, max_pieces }
import ./meaning {
  clash_count, dances_in, has_no_dancers, keeps_rules, order_count, same_slots, shared_count, works,
  works_so_far,
}
import ./moves { Moves, last_of, set_of }
import ./orders { is_state, may_move }
import ./piece_set { PieceSet }

part proofs/recasting

// Two pieces that run back to back, and the key of each dancer who's in both.
pub data Overlap { first: Int, second: Int, dancers: List<Text> }

type Search {
  concert: ProofOnly<Concert>,
  moves: Moves,  // These ignore the casts.
  intermission: Int?,
  shared: List<List<Int>>,  // For two pieces, the number of dancers who are in both.
}
  claim same_slots(@concert, @moves.concert) and @intermission == @concert.intermission
  claim @moves.concert.rules == @concert.rules and has_no_dancers(@moves.concert)
  claim @shared.size == @moves.size() and every row in @shared { row.size == @moves.size() }
  claim every earlier, row in @shared {
    every later, count in row { count == shared_count(@concert, earlier, later) }
  }

// The fewest clashes to finish with, by the last piece, or none if the rules can't be kept.
type ByPiece = [Int?; max_pieces]

type Step { next: Int, clashes: Int }

pub spec fn clashes_listed(overlaps: [Overlap]) -> Int {
  overlaps.sum(overlap => overlap.dancers.size)
}

// It's the same concert, except that each listed dancer has left at least one of her two pieces.
pub spec fn is_recast(concert: Concert, overlaps: [Overlap], recast: Concert) -> Bool {
  same_slots(concert, recast)
    and recast.rules == concert.rules
    and (every at, piece in recast.pieces {
      every dancer in piece.cast { dances_in(concert, dancer, at) }
    })
    and every overlap in overlaps {
      every dancer in overlap.dancers {
        not (dances_in(recast, dancer, overlap.first) and dances_in(recast, dancer, overlap.second))
      }
    }
}

// Clearing these clashes leaves an order, and no lineup that keeps the rules has fewer.
pub spec fn are_fewest(concert: Concert, overlaps: [Overlap]) -> Bool {
  (every recast: Concert {
    if is_recast(concert, overlaps, recast) { order_count(recast) > 0 }
  })
    and every lineup: List<Int> {
      if keeps_rules(concert, lineup) { clashes_listed(overlaps) <= clash_count(concert, lineup) }
    }
}

pub spec fn has_no_lineup(concert: Concert) -> Bool {
  every lineup: List<Int> { not keeps_rules(concert, lineup) }
}

// Returns the clashes of such a lineup, in the order of the pieces, or none if no lineup keeps the
// rules.
pub fn fewest_clashes(concert: Concert) -> List<Overlap>? {
  claim (result is none) == has_no_lineup(concert)
  claim if result is some(overlaps) { are_fewest(concert, overlaps) }

  lineup = try best_lineup(concert)
  var overlaps = overlaps_in(concert, lineup)
  spec found = overlaps
  overlaps.sort_by(overlap => (overlap.first, overlap.second))
  prove every recast: Concert {
    if is_recast(concert, overlaps, recast) { order_count(recast) > 0 }
  } by {
    recasting_works(concert, lineup, found, recast)
  }

  overlaps
}

fn overlaps_in(concert: Concert, lineup: [Int]) -> List<Overlap> {
  proved require keeps_rules(concert, lineup)
  claim clashes_listed(result) == clash_count(concert, lineup)
  claim every slot in 1..lineup.size { is_listed(concert, lineup, slot, result) }

  var overlaps = List<Overlap>()
  for slot in 1..lineup.size {
    if concert.intermission == slot { continue }
    (earlier, later) = (lineup[slot - 1], lineup[slot])
    dancers = in_both(concert, earlier, later)
    if not dancers.is_empty() {
      overlaps.push(Overlap { first: min(earlier, later), second: max(earlier, later), dancers })
    }
  }

  overlaps
}

fn in_both(concert: Concert, earlier: Int, later: Int) -> List<Text> {
  require 0 <= earlier < concert.pieces.size, 0 <= later < concert.pieces.size
  claim result.size == shared_count(concert, earlier, later)
  claim every dancer: Text {
    result.has(dancer)
      == (dances_in(concert, dancer, earlier) and dances_in(concert, dancer, later))
  }

  concert.pieces[later].cast.keys().filter(dancer => concert.pieces[earlier].cast.has(dancer))
}

fn best_lineup(concert: Concert) -> List<Int>? {
  claim if result is some(best) { keeps_rules(concert, best) }
  claim every lineup: List<Int> {
    if keeps_rules(concert, lineup) {
      result is some(best) and clash_count(concert, best) <= clash_count(concert, lineup)
    }
  }

  search = Search.of(concert)
  endings = search.endings()
  spec least = fewest_of(search, PieceSet {}, 0)
  prove endings[0][0] == least
  prove every lineup: List<Int> {
    if keeps_rules(concert, lineup) {
      least is some(total) and total <= clash_count(concert, lineup)
    }
  } by {
    none_has_fewer(search, lineup)
  }

  if endings[0][0] is none { return none }

  var lineup = List<Int>(), done = PieceSet {}, last = 0
  for slot in 0..concert.pieces.size {
    invariant lineup.size == slot and works_so_far(search.moves.concert, lineup)
    invariant done == set_of(lineup) and last == last_of(lineup)
    invariant least is not none and fewest_with(search, lineup) == least

    proof orders.start_is_a_state(search.moves, lineup)
    step = search.best_step(endings, done, last) else panic("a state with an ending has a step")
    proof one_more_piece(search, lineup, step.next)
    last = step.next
    done = done.plus(last)
    lineup.push(last)
  }

  proof orders.start_is_a_state(search.moves, lineup)
  proof meaning.works_without_casts(concert, search.moves.concert, lineup)
  lineup
}

fn Search.of(concert: Concert) -> Search {
  claim identical(result.concert, concert)

  size = concert.pieces.size
  Search {
    concert: proof_only(concert),
    moves: Moves.of(concert.without_casts()),
    intermission: concert.intermission,
    shared: List.filled_by(size, earlier => {
      List.filled_by(size, later => in_both(concert, earlier, later).size)
    }),
  }
}

// The result is indexed by the bits of the set that has run.
fn Search.endings(self) -> List<ByPiece> {
  claim are_known(self, result, 0)

  var endings = List<ByPiece>.filled(1 << @moves.size(), [none; max_pieces])
  for bits in reverse 0..endings.size {
    // Adding a piece to a set makes its bits larger, so each set needs only those already done.
    invariant are_known(self, endings, bits)

    endings[bits] = @endings_from(endings, PieceSet.of(bits))
  }

  endings
}

fn Search.endings_from(self, endings: [ByPiece], done: PieceSet) -> ByPiece {
  proved require done.bits < endings.size and are_known(self, endings, done.bits + 1)
  claim are_endings(self, done, result)

  if done.size() == @moves.size() { return [0; max_pieces] }
  var fewest: ByPiece = [none; max_pieces]
  for last in 0..@moves.size() {
    invariant every other in 0..last {
      if is_state(@moves, done, other) { fewest[other] == fewest_of(self, done, other) }
    }

    if done.bits == 0 or done.has(last) { fewest[last] = @best_step(endings, done, last)?.clashes }
  }

  fewest
}

// Returns the piece to run next, and the fewest clashes from here to the end.
fn Search.best_step(self, endings: [ByPiece], done: PieceSet, last: Int) -> Step? {
  proved require is_state(@moves, done, last) and done.size() != @moves.size()
  proved require are_known(self, endings, done.bits + 1)
  claim result?.clashes == fewest_of(self, done, last)
  claim if result is some(step) { fewest_by(self, done, last, step.next) == step.clashes }

  choices = @moves.choices(done, last)
  is_rested = done.size() == 0 or @intermission == done.size()
  var best: Step? = none
  for next in 0..@moves.size() {
    invariant best?.clashes == fewest_below(self, done, last, next)
    invariant if best is some(step) { fewest_by(self, done, last, step.next) == step.clashes }

    if not choices.has(next) { continue }
    prove endings[done.plus(next).bits][next] == fewest_of(self, done.plus(next), next)
    rest = endings[done.plus(next).bits][next] else continue
    clashes = if is_rested { rest } else { @shared[last][next] + rest }
    if best is not some(step) or clashes < step.clashes { best = Step { next, clashes } }
  }

  best
}
