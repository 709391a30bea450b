// running-orders [--samples N] [--seed N] [--percent] [FILE]
//
// Reads a concert from a file or standard input, and prints the report on its running orders.
import cli
import io
import system
import ./grid_text { Unit }
import ./plan
import ./programs { Sampling }
import ./report

// Counts the running orders of a dance concert that leave dancers time to change costume.
//
// FILE, or else standard input, has lines like these:
// roster: Ana, Ben, Chloe
// piece Tidal: Ana, Ben
// intermission after 4
// rule: Tidal is not next to Ember
// request Maya: Tidal opens the second half
//
// The roster is optional, and may take several lines. With one, a cast can have no other name.
//
// A rule or a request is a sentence, where PART is the show, the first half or the second half:
// TITLE opens PART, TITLE closes PART, TITLE does not open PART, TITLE does not close PART
// TITLE is [not] in PART, in slot 3, in slots 3 to 5
// TITLE is [not] before, after, right before, right after or next to TITLE
data Options {
  file: cli.File?,
  samples: Samples = 3,  // how many sample programs to print
  seed: Int = 1,         // another number draws other samples
  percent: Bool,         // print the grid in whole percentages instead of counts
}

type Samples = Int where it >= 0, "can't be negative"

Options is cli.Cli { file as "FILE" }

fn read_text(file: cli.File?) -> Text {
  bytes = io.reader_or_stdin(file?.path()).read_all()
  bytes.into_text() else fail plan.Error { line_number: none, message: "the text isn't UTF-8" }
}

fn refuse(message: Str) -> u8 {
  io.report(2, "running-orders: {system.unquoted_line(message)}")
}

fn main() -> u8 {
  options = cli.read<Options>("running-orders") catch e { return cli.report(e) }
  given = plan.parse(read_text(options.file)) catch e {
    return match e {
      io.Error(reason) => refuse("{reason}")
      plan.Error(mistake) => refuse("{mistake}")
    }
  }

  sampling = Sampling { count: options.samples, seed: options.seed }
  unit: Unit = if options.percent { :percent } else { :count }
  io.with_stdout(add => report.write(given, sampling, unit, add)) catch e {
    return io.report(3, "running-orders: the report is incomplete: {e}")
  }

  0
}
