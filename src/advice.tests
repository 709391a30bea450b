import ./plan as plans

// Returns the advice on a file's first request, or on its rules if it has none.
fn advice_on(file: Str) -> Text {
  given = plans.parse(file)
  write(given, given.wishes().first(), 0)
}

test "a rule is worded as it's typed, and one order is singular" {
  file = "piece A: Ana\npiece B: Ben\nRule:  a  OPENS the show \nrequest Maya: B opens the show"
  expect advice_on(file).ends_with("Without the rule \"a OPENS the show\": 1 order\n")
}

test "a rule that's typed twice isn't offered, since the other would remain" {
  file = "piece A:\npiece B:\nrule: A opens the show\nrule: A is in slot 1\nrule: B opens the show"
  expect advice_on(file).lines().filter(line => line.starts_with("Without"))
    == ["Without the rule \"B opens the show\": 1 order"]
}
