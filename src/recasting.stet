// Finds a lineup that keeps the rules with the fewest clashes. As in counting, how a lineup can go
// on depends only on which pieces have run and which ran last, so it's enough to know the fewest
// clashes with which each of those states can be finished.
import ./concert { Concert, max_pieces }
import ./moves { Moves }
import ./piece_set { PieceSet }

// Two pieces that run back to back, and the key of each dancer who's in both.
pub data Overlap { first: Int, second: Int, dancers: List<Text> }

type Search {
  moves: Moves,  // These ignore the casts.
  intermission: Int?,
  shared: List<List<Int>>,  // For two pieces, the number of dancers who are in both.
}

// The fewest clashes to finish with, by the last piece, or none if the rules can't be kept.
type ByPiece = [Int?; max_pieces]

type Step { next: Int, clashes: Int }

// Returns the clashes of such a lineup, in the order of the pieces, or none if no lineup keeps the
// rules.
pub fn fewest_clashes(concert: Concert) -> List<Overlap>? {
  lineup = try best_lineup(concert)
  overlaps_in(concert, lineup).sorted_by(overlap => (overlap.first, overlap.second))
}

fn overlaps_in(concert: Concert, lineup: [Int]) -> List<Overlap> {
  var overlaps = List<Overlap>()
  for slot in 1..lineup.size {
    if concert.intermission == slot { continue }
    (earlier, later) = (lineup[slot - 1], lineup[slot])
    dancers = in_both(concert, earlier, later)
    if not dancers.is_empty() {
      overlaps.push(Overlap { first: min(earlier, later), second: max(earlier, later), dancers })
    }
  }

  overlaps
}

fn in_both(concert: Concert, earlier: Int, later: Int) -> List<Text> {
  concert.pieces[later].cast.keys().filter(dancer => concert.pieces[earlier].cast.has(dancer))
}

fn best_lineup(concert: Concert) -> List<Int>? {
  search = Search.of(concert)
  endings = search.endings()
  if endings[0][0] is none { return none }

  var lineup = List<Int>(), done = PieceSet {}, last = 0
  for _ in 0..concert.pieces.size {
    step = search.best_step(endings, done, last) else panic("a state with an ending has a step")
    last = step.next
    done = done.plus(last)
    lineup.push(last)
  }

  lineup
}

fn Search.of(concert: Concert) -> Search {
  size = concert.pieces.size
  Search {
    moves: Moves.of(concert.without_casts()),
    intermission: concert.intermission,
    shared: List.filled_by(size, earlier => {
      List.filled_by(size, later => in_both(concert, earlier, later).size)
    }),
  }
}

// The result is indexed by the bits of the set that has run.
fn Search.endings(self) -> List<ByPiece> {
  var endings = List<ByPiece>.filled(1 << @moves.size(), [none; max_pieces])
  for bits in reverse 0..endings.size { endings[bits] = @endings_from(endings, PieceSet.of(bits)) }

  endings
}

fn Search.endings_from(self, endings: [ByPiece], done: PieceSet) -> ByPiece {
  if done.size() == @moves.size() { return [0; max_pieces] }
  var fewest: ByPiece = [none; max_pieces]
  for last in 0..@moves.size() {
    if done.bits == 0 or done.has(last) { fewest[last] = @best_step(endings, done, last)?.clashes }
  }

  fewest
}

// Returns the piece to run next, and the fewest clashes from here to the end.
fn Search.best_step(self, endings: [ByPiece], done: PieceSet, last: Int) -> Step? {
  choices = @moves.choices(done, last)
  is_rested = done.size() == 0 or @intermission == done.size()
  var best: Step? = none
  for next in 0..@moves.size() {
    if not choices.has(next) { continue }
    rest = endings[done.plus(next).bits][next] else continue
    clashes = if is_rested { rest } else { @shared[last][next] + rest }
    if best is not some(step) or clashes < step.clashes { best = Step { next, clashes } }
  }

  best
}
