// Writes sample programs, drawn at random from the orders that work.
import io
import ./concert { Concert }
import ./draw { Draw }
import ./orders { Orders }

pub data Sampling { count: Int, seed: Int } where count >= 0

// Each program is written as it's drawn, since the producer may ask for any number of them.
pub fn write(concert: Concert, counted: Orders, sampling: Sampling, add: fn([u8]) fails io.Error) {
  claim if succeeds { listing.calls.size == min(sampling.count, counted.total()) }

  count = min(sampling.count, counted.total())
  if count == 0 { return }
  add("\nSAMPLE PROGRAMS ({count.with_commas()} of {counted.total().with_commas()})\n")
  var ranks = Draw(counted.total(), sampling.seed)
  for number in 1..=count {
    if number > 1 { add("\n") }
    add("Program {number}\n{listing(concert, counted.at(ranks.next()))}")
  }
}

fn listing(concert: Concert, order: [Int]) -> Text {
  var text = ""
  for slot, piece in order {
    if concert.intermission == slot { text += "      -- intermission --\n" }
    text += "{"{slot + 1}".pad_start(4)}. {concert.pieces[piece].title}\n"
  }

  text
}
