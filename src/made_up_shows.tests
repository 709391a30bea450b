// Runs the command on made-up shows, and compares what it prints with model_show's reports.
import random
import server/scenarios { run_command }
import ./command { with_tool }
import ./model_show { Show, recasting_mark }

// Returns a report with single spaces and a mark for each recasting, and what the marks stand for.
fn marked(report: Str) -> (Text, List<Text>) {
  var rest = "", recastings = List<Text>(), heading_indent: Int? = none
  for line in report.lines() {
    indent = line.size - line.trim_start().size
    tidied = "{line.words().list().join(" ")}\n"
    if tidied.starts_with("Recasting") {
      heading_indent = indent
      recastings.push(tidied)
      rest += recasting_mark
    } else if heading_indent == indent - 2 {
      recastings[recastings.size - 1] += tidied
    } else {
      heading_indent = none
      rest += tidied
    }
  }

  (rest, recastings)
}

// Runs the command on a made-up show, compares all that it prints with the model's report, and
// returns what it printed. The tests of fixed reports cover the spacing.
fn check_made_up_show(seed: Int) -> Text {
  var rng = random.new(seed)
  var show = Show.random(edit rng)
  if rng.below(2) == 0 { show.add_roster(edit rng) }
  expected = show.expected()
  asked = [0, 3, 720][rng.below(3)]
  run = run_command("--samples {asked} --seed {rng.below(100)}", input: show.typed(edit rng))
  expect (run.exit_code, run.stderr) == (0, "")

  (printed, recastings) = marked(run.stdout)
  (report, samples) = printed.cut_text("\nSAMPLE PROGRAMS ")
  expect report == expected.report
  for at, recasting in recastings { expect expected.recastings[at].has(recasting) }

  count = min(asked, expected.programs.size)
  expect (samples is none) == (count == 0)
  if samples is some(text) {
    listings = text.strip_prefix("({count} of {expected.programs.size})\n") else panic("{text}")
    var unused = Set.of(expected.programs), number = 0
    for program in listings.trim_end().split_text("\n\n") {
      number += 1
      (heading, listing) = program.cut('\n')
      expect heading == "Program {number}" and unused.swap_remove(listing else "")
    }

    expect number == count
  }

  run.stdout
}

test "from the file to the samples, a report is the model's" (seed: Int) with scenarios {
  with_tool(() => { _ = check_made_up_show(seed) })
}

test "the made-up shows reach every kind of verdict, cost and advice" with scenarios {
  set_time_limit(120s)
  with_tool(() => {
    reports = List.filled_by(200, seed => check_made_up_show(seed))
    for words in [
      "No order works",
      "0 of 1 request granted",
      "Impossible",
      "conflicts with request ",
      "taken together",
      "After the others",
      "costs     0%",
      "In only one piece",
      "On the roster but in no piece",
      "A piece with no cast",
      "1 clash:",
      "clashes:",
      "can't help, because of:",
      "can't help.",
      "Without the rule",
      "With the intermission",
    ] {
      expect reports.any(report => report.contains(words))
    }
  })
}

test "a roster changes only the list of names under the first line" (seed: Int) with scenarios {
  var rng = random.new(seed)
  var show = Show.random(edit rng)
  plain = show.typed(edit rng)
  show.add_roster(edit rng)
  inputs = [plain, show.typed(edit rng)]
  with_tool(() => {
    runs = inputs.map(input => run_command("--samples 5 --seed {seed}", input: input))
    expect runs.all(run => run.exit_code == 0)
    expect runs[0].stdout.cut('\n').0 == runs[1].stdout.cut('\n').0
    expect runs[0].stdout.cut_text("\n\n").1 == runs[1].stdout.cut_text("\n\n").1
  })
}

// Checks a grid of percentages against the grid of counts, which the model has checked.
fn check_shares(shares: Str, counts: Str) {
  share_lines = shares.lines().map(line => line.words().list())
  count_lines = counts.lines().map(line => line.words().list())
  expect share_lines.size == count_lines.size and share_lines[0] == count_lines[0]

  size = count_lines.size - 2
  total = count_lines[size + 1][1].to_int() else panic("{counts}")
  var column_sums = List.filled(size, 0)
  for line in 1..=size {
    title_size = count_lines[line].size - size - 1
    expect share_lines[line][..title_size] == count_lines[line][..title_size]
    expect share_lines[line][title_size + size..] == ["100%"]
    var row_sum = 0
    for slot in 0..size {
      cell = share_lines[line][title_size + slot]
      count = count_lines[line][title_size + slot].to_int() else panic("{counts}")
      expect (cell == "-") == (count == 0)
      if cell == "-" { continue }
      percent = cell.strip_suffix("%")?.parse_digits(10) else panic("{shares}")
      expect (percent * total - 100 * count).abs() < total
      row_sum += percent
      column_sums[slot] += percent
    }

    expect row_sum == 100
  }

  expect column_sums.all(sum => sum == 100)
  expect share_lines[size + 1].join(" ") == "Total{" 100%".repeat(size)}"
}

// Returns what's before a report's grid, the grid without its heading, and what's after it.
fn cut_at_grid(report: Str, heading: Str) -> (Str, Str?, Str?) {
  (start, some(rest)) = report.cut_text("\n\n{heading}\n") else return (report, none, none)
  (grid, samples) = rest.cut_text("\nSAMPLE PROGRAMS ")
  (start, grid, samples)
}

test "--percent changes only the grid, which adds up and ignores the seed" (seed: Int)
    with scenarios {
  var rng = random.new(seed)
  input = Show.random(edit rng).typed(edit rng)
  with_tool(() => {
    runs = ["--seed {seed}", "--seed {seed} --percent", "--percent"].map(
      options => run_command(options, input: input)
    )
    expect runs.all(run => run.exit_code == 0 and run.stderr == "")

    heading = "ORDERS WITH EACH PIECE IN EACH SLOT"
    (start, counts, samples) = cut_at_grid(runs[0].stdout, heading)
    (percent_start, shares, percent_samples) = cut_at_grid(runs[1].stdout, "SHARE OF {heading}")
    expect (percent_start, percent_samples) == (start, samples)
    expect cut_at_grid(runs[2].stdout, "SHARE OF {heading}").1 == shares
    if counts is some(grid) {
      check_shares(shares else panic("there's no grid of shares"), grid)
    }
  })
}
