// Tests the roster, and that nobody is listed twice on it or in one cast.
import server/scenarios
import ./command { check_refusal, check_report }
import ./plan { parse }
import ./refusals { error_in, error_in_file }

test "a roster's line needs a colon and a name" {
  line = each("roster:", "roster: \u{a0}\t", "roster", "roster Ana, Ben", "roster 2: Ana, Ben")
  expect error_in("roster: Cleo\n{line}") == "4: {refusals.expected_roster}"
}

test "a name is refused on the roster just as it is in a cast" {
  name = each("", "Cleo and Dev", "Cleo (lead)", "Cleo\tDev", "Jr.", `"Smith, Cleo"`, "Cleo\u{7}")
  refusal = error_in("piece C: Ana, Ben, {name}")
  expect refusal.starts_with("3: ") and error_in("roster: Ana, Ben, {name}") == refusal
}

test "a dancer can't be on the roster twice, however she's spelled" {
  again = each("Mary-Kate", "mary kate", "“Mary  Kate”", "Ｍary-Kate.")
  expect error_in("roster: Mary-Kate, Ben\nroster: Ana, {again}")
    == "4: {refusals.twice_on_roster(again)}"
  expect error_in("roster: Ana, Mary-Kate, {again}, Ben, Ana")
    == "3: {refusals.twice_on_roster(again)}"
}

table Entry | typed: Str | person: Str {
  ana       | "Ana"      | "Ana"
  shouted   | "ANA."     | "Ana"
  ben       | "Ben"      | "Ben"
  anna      | "Anna"     | "Anna"
  quoted    | "“anna”"   | "Anna"
  joined    | "Ana  Ben" | "Ana Ben"
  tbd       | "TBD"      | "TBD"
}

type Cast = List<Entry> where it.size <= 3
type Casts = List<Cast> where 1 <= it.size <= 4

// Returns the first entry for someone who's already in the cast.
fn first_repeat(cast: [Entry]) -> Entry? {
  for at, entry in cast {
    if cast[..at].any(earlier => earlier.person == entry.person) { return entry }
  }

  none
}

test "each name in a cast is one more dancer in it, or the first repeat is named" (casts: Casts) {
  lines = List.filled_by(casts.size, at => {
    "piece P{at}: {casts[at].map(entry => entry.typed).join(", ")}"
  })

  text = lines.join("\n") + each("", "\nroster: Ana, Ben, Anna, Ana Ben, TBD")
  for index, cast in casts {
    again = first_repeat(cast) else continue
    expect error_in_file(text) == "{index + 1}: {refusals.twice_in_cast(again.typed)}"
    return
  }

  expect parse(text).concert.pieces.map(piece => piece.cast.size) == casts.map(cast => cast.size)
}

fn without_repeats(cast: [Entry]) -> List<Entry> {
  var seen = Set<Text>()
  cast.filter(entry => seen.add(entry.person))
}

test "a file with a roster is read just when all its dancers are on it, or the first is named" (
  casts: Casts,
  left_off: Cast,
  places: [u8; 5],
) {
  var lines: List<(Text, Cast)> =
    List.filled_by(casts.size, at => ("piece P{at}:", without_repeats(casts[at])))
  for at, person in ["Ana", "Ben", "Anna", "Ana Ben", "TBD"] {
    is_left_off = left_off.any(entry => entry.person == person)
    line = if is_left_off { "# roster: {person}" } else { "roster: {person}" }
    lines.insert(Int(places[at]) % (lines.size + 1), (line, []))
  }

  text =
    lines.map(((start, cast)) => "{start} {cast.map(entry => entry.typed).join(", ")}").join("\n")
  for index, (_, cast) in lines {
    stranger =
      cast.first_where(entry => left_off.any(other => other.person == entry.person)) else continue
    expect error_in_file(text) == "{index + 1}: {refusals.not_on_roster(stranger.typed)}"
    return
  }

  expect error_in_file(text) == "no error"
}

test "a dancer is on the roster with or without spaces beside her curly quotes" with scenarios {
  input = """
    roster: Ana “Bo” Lee, Dev
    piece Tidal: Ana“Bo”Lee
    piece Ember: Ana Bo Lee
    piece Salt: Dev
    """
  expected = """
    3 pieces, 2 dancers and no intermission.

    ORDERS
    6  in all
    2  with time for every costume change

    ORDERS WITH EACH PIECE IN EACH SLOT
    Piece  Slot 1  Slot 2  Slot 3  Total
    Tidal       1       0       1      2
    Ember       1       0       1      2
    Salt        0       2       0      2
    Total       2       2       2

    """
  check_report(input, expected)
}

test "a roster with a dancer twice, or a line with none, is refused" with scenarios {
  twice = """
    roster: Mary-Kate, Ben
    roster: Chloe, mary kate
    piece Tidal: Mary-Kate
    piece Ember: Ben, Chloe
    """
  check_refusal(twice, "line 2: {refusals.twice_on_roster("mary kate")}")
  check_refusal("piece Tidal: Ana\nroster: Ana\nroster:\n", "line 3: {refusals.expected_roster}")
}

test "a name that's twice in one cast is refused, with a roster or without" with scenarios {
  respelled = """
    roster: Ana, Mary Kate
    piece Ember: Ana
    piece Tidal: Mary-Kate, Ana, mary kate
    """
  check_refusal(
    "roster: Ana, Ben\npiece Tidal: Ana, Ana\npiece Ember: Ben\n",
    "line 2: {refusals.twice_in_cast("Ana")}",
  )
  check_refusal(respelled, "line 3: {refusals.twice_in_cast("mary kate")}")
  check_refusal(
    "piece Tidal: Ana Lee, “ANA”  Lee ",
    "line 1: {refusals.twice_in_cast("“ANA”  Lee")}",
  )
}

test "with a roster, a misspelled or made-up dancer is refused" with scenarios {
  misspelled = """
    roster: Ana, Ben, Chloe
    piece Tidal: Ana, Ben
    piece Ember: Anna, Chloe
    piece Salt: Ana
    piece Meridian: Anna
    """
  made_up = """
    piece Tidal: Ana
    piece Finale: Everyone
    piece Ember: Ana Ben
    piece Salt: Ben
    roster: Ana, Ben
    """
  check_refusal(misspelled, "line 3: {refusals.not_on_roster("Anna")}")
  check_refusal(made_up, "line 2: {refusals.not_on_roster("Everyone")}")
}
