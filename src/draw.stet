// Draws different numbers below a limit, each as likely as any other. It's a Fisher-Yates shuffle
// that stores only the entries that have moved, since there may be trillions.
import random

pub type Draw { rng: random.Rng, left: Int, moved: Map<Int, Int> }

pub fn Draw.new(limit: Int, seed: Int) -> Draw {
  Draw { rng: random.new(seed), left: limit, moved: Map() }
}

pub fn Draw.next(edit self) -> Int {
  require @left > 0

  at = @rng.below(@left)
  drawn = @entry(at)
  @left -= 1
  @moved[at] = @entry(@left)
  drawn
}

fn Draw.entry(self, at: Int) -> Int { @moved.get(at) else at }

test "drawing everything gives each number once" (limit: u8, seed: Int) {
  var draw = Draw(limit, seed)
  expect List.filled_by(limit, _ => draw.next()).sorted() == List.filled_by(limit, number => number)
}

test "each pair of draws is about as likely as any other" {
  var seen = Map<(Int, Int), Int>()
  for seed in 0..6000 {
    var draw = Draw(3, seed)
    first = draw.next()
    seen.increment((first, draw.next()))
  }

  expect seen.size == 6 and seen.all((_, times) => 900 < times < 1100)
}
