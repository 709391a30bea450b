import ./plan as plans

// Returns the advice on a file's first request, or on its rules if it has none.
fn advice_on(file: Str) -> Text {
  given = plans.parse(file)
  write(given, given.wishes().first(), 0)
}

test "a rule is worded as it's typed, and one order is singular" {
  file = "piece A: Ana\npiece B: Ben\nRule:  a  OPENS the show \nrequest Maya: B opens the show"
  expect advice_on(file).ends_with("Without the rule \"a OPENS the show\": 1 order\n")
}

test "a rule that's typed twice isn't offered, since the other would remain" {
  file = "piece A:\npiece B:\nrule: A opens the show\nrule: A is in slot 1\nrule: B opens the show"
  expect advice_on(file).lines().filter(line => line.starts_with("Without"))
    == ["Without the rule \"B opens the show\": 1 order"]
}

test "no rule is blamed for a request that leaves no lineup by itself" {
  file = "piece A:\npiece B:\nrule: B opens the show\nrequest Maya: A is not in the show"
  expect advice_on(file) == "Recasting can't help.\n"

  // No piece has a neighbor here, and no other position lies between two pieces.
  pair = "piece A:\npiece B:\nintermission after 1\nrequest Maya: A is next to B"
  expect advice_on(pair) == "Recasting can't help.\n"
}

test "long lines wrap to the page, and keep their indent" {
  title = "Very ".repeat(20) + "Long"
  cast = List.filled_by(30, at => "Dancer {39 - at}")
  pieces = "piece {title}: {cast.join(", ")}\npiece B: {cast.join(", ")}"
  clashes = write(plans.parse(pieces), none, 3)
  expect clashes.lines()[1..6].all(line => line.starts_with("     ") and line[5] != ' ')
  expect clashes.words()
    .list()
    .join(" ")
    .contains("{title} and B: {cast.reversed().join(", ")} With")

  blame = write(plans.parse("piece {title}:\nrule: {title} does not open the show"), none, 3)
  expect blame.count("Very") == 40
  expect (clashes + blame).lines().all(line => line.size <= 100 and line.starts_with("   "))
}
