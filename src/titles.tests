// Tests which titles are the same, and where a title ends and its cast begins.
import server/scenarios
import ./command { check_refusal, check_report }
import ./concert { Condition, Piece }
import ./plan { Error, parse }
import ./refusals { error_in }

expect key(" Ana \u{a0} MARÍA\t") == key("ana mari\u{301}a")
expect key("O’Neil\u{200b}") == key("O'Neil")
expect key("\"Study: Water\"") == key("Study: Water") and key("“Bo” Lee") == key("Bo Lee")
expect key("Ana") != key("Anna") and key("Jose") != key("José")

test "a second colon can't turn a dancer into part of the title" {
  title = each("Tidal", `"Tidal"`, `"Tidal: Part 1"`)
  cast = each(
    "Ana; understudy: Cleo",
    "Ana # note: lead",
    "Ana, Ben, understudy: Cleo",
    "Ana understudy: Cleo",
    "Ana: lead",
    "Ana:",
    `"Ana": lead`,
  )
  expect error_in("piece {title}: {cast}") == "3: {refusals.second_colon}"
}

test "a title in quotes may have a colon, and a sentence may leave the quotes out" {
  title = "Hello, Goodbye: Part 1"
  quoted = each("\"{title}\"", "“{title}”", "\" {title} \" ")
  show = parse("piece {quoted}: Ana\npiece B:\nrule: {each(title, quoted)} is before B").concert
  expect show.pieces[0] == Piece { title, cast: Set.of(["ana"]) }
  expect show.rules == [Condition { piece: 0, place: :relative(:before, 1) }]
}

test "a title without a colon keeps its quotes" {
  expect parse(`piece "Heroes" Again: Ana`).concert.pieces[0].title == `"Heroes" Again`
}

table Pair | opening: Str | closing: Str {
  straight | "\""         | "\""
  curly    | "“"          | "”"
  mixed    | "“"          | "\""
}

// A phrase is quoted once for each of its pairs, and may be followed by a mark.
type Phrase { words: PhraseWords, pairs: List<Pair>, mark: PhraseMark }
type Phrases = List<Phrase> where 1 <= it.size <= 4

table PhraseWords | typed: Str {
  word            | "Maze"
  question        | "Why?"
  subtitled       | "Étude: 2"
  listed          | "Ana, Ben"
}

table PhraseMark | typed: Str {
  nothing        | ""
  colon          | ":"
  comma          | ","
}

fn typed_title(phrases: [Phrase]) -> Text {
  phrases
    .map(phrase => {
      var text: Text = phrase.words.typed
      for pair in phrase.pairs { text = "{pair.opening}{text}{pair.closing}" }
      text + phrase.mark.typed
    })
    .join(" ")
}

test "a title in quotes is read whole, whatever pairs and colons it has" (phrases: Phrases) {
  title = typed_title(phrases) + each("", ": Part 2")
  outer = each(Pair.straight, Pair.curly)
  quoted = "{outer.opening}{title}{outer.closing}"
  show = parse("piece {quoted}: Cleo, Dev \"Bo\"\nrule: {title} opens the show").concert
  printed = if title.has(':') { title } else { quoted }
  expect show.pieces == [Piece { title: printed, cast: Set.of(["cleo", "dev bo"]) }]
}

// Taking the later colon for the title's would hide Cleo in the title.
test "whatever quotes a title has, a colon in its cast is refused" (phrases: Phrases) {
  title = typed_title(phrases)
  typed = each(title, "\"{title}\"", "“{title}”")
  cast = each(`Cleo, "understudy": Dev`, "Cleo, “understudy”: Dev", `Cleo"Bo": lead`, `"Cleo":`)
  expect parse("piece {typed}: {cast}") fails Error { line_number: 1, .. }
}

test "a pair of straight quotes in a title needs no spaces, or may have more" {
  title = each(
    `Study on"Lamentation": Part 2`,
    `Study on " Lamentation ": Part 2`,
    `Study:"Water"`,
    `习作"哀歌"之二: 水`,
    `("...And Then"): Part 2`,
  )
  quoted = each("\"{title}\"", "“{title}”")
  expect parse("piece {quoted} : ”Ana”").concert.pieces == [Piece { title, cast: Set.of(["ana"]) }]
}

test "a title's quotes needn't pair up, if none can be taken for the closing one" {
  (opening, title, closing) = each(
    ("“", `12" Single: Remix`, "”"),
    ("“", `12" Single: On "Maze"`, "”"),
    ("“", `On"Study: Water"Again`, "”"),
    ("“", `Wait"..."Go: Part 2`, "”"),
    ("“", "After “Errand: Maze", "”"),
    ("\"", "Remix: 12” Single", "\""),
    ("\"", "On „Faust“: Part 2", "\""),
  )
  expect parse("piece {opening}{title}{closing}: Ana").concert.pieces[0].title == title
}

test "a quote in a cast doesn't close the title, even one that's oddly closed" {
  line = each(
    `"Heroes" Again: Ana, "understudy": Cleo`,
    `"Hero"s Return: Ana"Bo": lead`,
    `“Maze",: Cleo, “understudy”: Dev`,
    `“Study: Water": Ana, “understudy”: Cleo`,
    `"Homage: "Revelations"": Ana, understudy: Cleo`,
  )
  expect error_in("piece {line}") == "3: {refusals.second_colon}"
}

test "quotes can't take in a cast" {
  line = each(
    `"C: Ana, Ben"`,
    `"C: Ana, Ben`,
    `"C: Ana, "Bo" Lee: lead`,
    `"C: D" Ana: Ben`,
    `"C: D" Ana, "Bo": Ben`,
    `"C: Ana, "Bo": Ben`,
    `“C: D" “E: F": Ana, “understudy”: Ben`,
  )
  expect error_in("piece {line}") == "3: {refusals.expected_piece}"
}

test "a title may have a colon and quotes of its own, but a cast can't have a colon"
    with scenarios {
  input = """
    piece "Study on "Lamentation": Part 2": Ana
    piece "Homage: "Revelations"": Ana
    piece “After “Errand”: Maze”: Ben
    rule: Homage: Revelations opens the show
    """
  expected = """
    3 pieces, 2 dancers and no intermission.
    In only one piece (check the spelling): Ben

    ORDERS
    6  in all
    2  with time for every costume change
    1  and with 1 rule

    ORDERS WITH EACH PIECE IN EACH SLOT
    Piece                           Slot 1  Slot 2  Slot 3  Total
    Study on "Lamentation": Part 2       0       0       1      1
    Homage: "Revelations"                1       0       0      1
    After “Errand”: Maze                 0       1       0      1
    Total                                1       1       1

    SAMPLE PROGRAMS (1 of 1)
    Program 1
       1. Homage: "Revelations"
       2. After “Errand”: Maze
       3. Study on "Lamentation": Part 2

    """
  noted = """
    piece Ember: Ana
    piece "Study: Water": Ana, "understudy": Cleo
    """
  check_report(input, expected, options: "")
  check_refusal(noted, "line 2: {refusals.second_colon}")
}

test "a sentence finds a title whose quotes are unpaired, or were kept" with scenarios {
  input = """
    # Winter showing
    rule: 12" Single: Remix is right after "Heroes" Again

    piece “12" Single: Remix”: Jose´
    piece "Heroes" Again: José
    piece Heroes: Jose
    """
  expected = """
    3 pieces, 2 dancers and no intermission.
    In only one piece (check the spelling): José

    ORDERS
    6  in all
    2  with time for every costume change
    1  and with 1 rule

    ORDERS WITH EACH PIECE IN EACH SLOT
    Piece              Slot 1  Slot 2  Slot 3  Total
    12" Single: Remix       0       0       1      1
    "Heroes" Again          0       1       0      1
    Heroes                  1       0       0      1
    Total                   1       1       1

    SAMPLE PROGRAMS (1 of 1)
    Program 1
       1. Heroes
       2. "Heroes" Again
       3. 12" Single: Remix

    """
  check_report(input.replace("\n", "\r\n") + "\r\n", expected, options: "")
}

test "a title that's closed by the wrong quote doesn't take in its cast" with scenarios {
  input = "piece Ember: Ana\npiece “Study: Water\": Ana, “understudy”: Cleo\n"
  check_refusal(input, "line 2: {refusals.second_colon}")
}
