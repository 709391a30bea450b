// Tests which names a cast may have, and which of them are the same dancer.
import server/scenarios
import ./command { check_refusal, check_report }
import ./plan { parse }
import ./refusals { error_in }

test "a cast that could hide a dancer is refused" {
  name = each(
    "Ana and Ben",
    "Ana & Ben",
    "Ana; Ben",
    "Ana/Ben",
    "Ben # injured",
    "and Ben",
    "Ben (lead)",
    "Ben [lead]",
    "Ben - lead",
    "Ben—lead",
    "Ben*",
    "Ben?",
    "Ana + Ben",
    "Ana|Ben",
    "Ana，Ben",
    "Ana、Ben",
  )
  expect error_in("piece C: Cleo, {name}") == "3: {refusals.not_one_name(name)}"
  expect error_in("piece C: Cleo,") == "3: a dancer's name is missing"
  expect error_in("piece C: Sandy Anderson") == "no error"
  expect error_in("piece C:\tAna\tBen") == "3: {refusals.not_one_name("Ana Ben")}"
}

test "a footnote, a word processor's bullet or a marked \"and\" can't hide a dancer" {
  name = each("Ana¹", "\u{f0b7} Ana", "Ana 'and' Ben")
  expect error_in("piece C: {name}") == "3: {refusals.not_one_name(name)}"
}

test "two juniors aren't taken to share a dancer called Jr." {
  expect error_in("piece C: Ben Lee, Jr.\npiece D: Sam Cole, Jr.")
    == "3: \"Jr.\" looks like the end of a name: take out the comma before it"
}

test "however a generation is typed, a file that's read has just the dancers who were meant" {
  suffix = each("Jr", "Jnr", "Sr", "Snr", "II", "III", "IV")
  ending = each(suffix, suffix.upper_ascii(), suffix.lower_ascii()) + each("", ".")
  joint = each(" ", ",", ", ")
  read = parse(
    "piece A: Ana, Ben Lee{joint}{ending}\npiece B: Sam Cole{joint}{ending}, J.R."
  ) catch _ {
    expect joint.has(',')
    return
  }

  expect read.dancers.size == 4 and read.concert.pieces.all(piece => piece.cast.size == 2)
}

test "a name may have the marks that real names have" {
  name = each(
    "Mary-Kate O’Neil",
    "J. R. Lee Jr.",
    "Ka‘iulani",
    "Gal·la",
    "アナ・ルイス",
    "प्रिया",
    "Ana 2",
  )
  expect parse("piece\tA:\t{name}\t,\tBen\t").dancers.values() == [name, "Ben"]
}

test "a period or quotes around a name don't make a dancer someone else" {
  cast = each("Ana, Ben.", `"Ana", "Ben"`, "“Ana”, “Ben”")
  expect parse("piece A: {cast}").concert.pieces[0].cast == Set.of(["ana", "ben"])
}

test "a name with an odd number of double quotes is refused" {
  cast = each(`"Ana, Ben"`, "“Ana, Ben”", `Ana, Ben"`, `"Ana "Bo" Lee`, `Ana, "`)
  expect error_in("piece C: {cast}") == "3: {refusals.unmatched_quote}"
}

test "a double quote may stand alone in a name, but no other mark may" {
  expect share_a_dancer(`Ana " Bo " Lee`, "Ana Bo Lee")
  name = each("Ana ' Bo ' Lee", `Ana "- Bo" Lee`, "Ana \u{2bb} Lee")
  expect error_in("piece C: {name}") == "3: {refusals.not_one_name(name)}"
}

test "single quotes aren't counted, and don't keep a comma from cutting a name" {
  expect error_in("piece C: 'Iolani, Andre', O’Neil") == "no error"
  expect share_a_dancer("'Smith, Ana'", each("'Smith, Cleo'", "‘Smith, Cleo’", "Smith"))
}

// Each of these is one dancer, whom a spreadsheet would put in a cell of her own.
table Cell   | name: Str {
  plain      | "Ben"
  nickname   | "Dev “Bo” Lee"
  inverted   | "Smith, Ana"
  tight      | "Smith,Cleo"
  two_commas | "Ruiz, Esme, Sol"
  both       | "Cole, Sam \"Kit\""
}

test "names in quotes are read as one dancer each, or refused if one has a comma" (
  cells: List<Cell>,
) {
  opening = each("\"", "“", "”")
  closing = each("\"", "“", "”")
  cast = cells.map(cell => "{opening}{cell.name}{closing}").join(", ")
  if cells.any(cell => cell.name.has(',')) {
    expect error_in("piece C: {cast}") == "3: {refusals.unmatched_quote}"
    return
  }

  for at, cell in cells {
    if not cells[..at].has(cell) { continue }
    expect error_in("piece C: {cast}")
      == "3: {refusals.twice_in_cast("{opening}{cell.name}{closing}")}"
    return
  }

  expect parse("piece C: {cast}").dancers.size == cells.size
}

// Whether two casts, as they're typed, are read as having someone in common.
fn share_a_dancer(first: Str, second: Str) -> Bool {
  pieces = parse("piece A: {first}\npiece B: {second}").concert.pieces
  pieces[0].cast.has_any(pieces[1].cast)
}

test "the marks in and around a name don't make a dancer someone else" {
  (first, second) = each(
    ("Ana", "'Ana, Ben'"),
    ("Ana", "‘Ana’"),
    ("Ana", "-Ana, -Ben"),
    ("Ana", "_Ana_"),
    ("J. R. Lee", "J.R. Lee"),
    ("Ana B. Lee", "Ana B Lee"),
    ("Mary-Kate", "Mary Kate"),
  )
  expect share_a_dancer(first, second)
}

test "capitals, or another keyboard, don't make a dancer someone else" {
  (first, second) = each(
    ("Yıldız", "YILDIZ"),
    ("İpek", "ipek"),
    ("O'Neil", "O\u{2bc}Neil"),
    ("Ka‘iulani", "Ka\u{2bb}iulani"),
    ("Ana", "Ａｎａ"),
  )
  expect share_a_dancer(first, second)
}

test "every letter is the same in either case, and in any of its forms" {
  for code in 0..0x10000 {
    char = Char.of(u32(code)) else continue
    if not unicode.is_letter(char) { continue }
    name = "A{char}a"
    for respelled in [unicode.upper(name), unicode.lower(name), unicode.nfkd(name)] {
      if respelled == name { continue }
      expect dancer_key(respelled) == dancer_key(name)
    }
  }
}

// These are the shapes that NOTES.md lists.
const apostrophes = "'‘’\u{201b}`\u{b4}\u{2032}\u{ff07}"
  + "\u{2b9}\u{2bb}\u{2bc}\u{2bd}\u{2be}\u{2bf}\u{2c8}\u{a78c}\u{a78b}\u{374}\u{1fef}\u{1ffd}"

test "every shape of apostrophe is the same, in a name or a title" {
  for first in apostrophes.chars {
    for second in apostrophes.chars {
      expect share_a_dancer("O{first}Neil", "O{second}Neil")
      expect error_in("piece Pele{first}s Fire:\nrule: Pele{second}s Fire opens the show")
        == "no error"
    }
  }
}

// Returns the dancers in a cast, or none if it's refused.
fn dancers_in(cast: Str) -> List<Text>? {
  read = parse("piece A: {cast}") catch _ { return none }
  read.dancers.keys()
}

type Stroke = letter | accented | accent | space | hyphen | comma | quote | apostrophe

test "wherever an apostrophe is in a cast, its shape makes no difference" (strokes: List<Stroke>) {
  cast =
    strokes.map(stroke => ["e", "é", "\u{301}", " ", "-", ",", "\"", "'"][Int(stroke)]).join("")
  for shape in apostrophes.chars {
    expect dancers_in(cast.replace("'", "{shape}")) == dancers_in(cast)
  }
}

test "an accent on a letter counts, but an apostrophe beside one is no accent" {
  shape = each(apostrophes.char_list())
  expect share_a_dancer("Jose{shape}", "Jose") and not share_a_dancer("Jose{shape}", "José")
  expect not share_a_dancer("Jose", each("José", "Jose\u{301}", "Jose\u{300}"))
}

fn is_spelled_with(char: Char) -> Bool {
  category = unicode.category(char).label
  category.starts_with("L") or category is "Nd" | "Nl" | "Mn" | "Mc"
}

test "only a letter, a digit or an accent can turn a name into someone else's" {
  for code in 0..0x10000 {
    char = Char.of(u32(code)) else continue
    if is_spelled_with(char) { continue }
    for cast in ["Ana{char}", "{char}Ana", "{char} Ana"] {
      read = parse("piece A: {cast}") catch _ { continue }
      expect read.concert.pieces[0].cast == Set.of(["ana"])
    }
  }
}

// "Dan A." and "Dana" are two people, so it matters where the words end.
type Word = dan | a | dana

table Joint  | typed: Str {
  space      | " "
  hyphen     | "-"
  period     | "."
  spaced     | ". "
  apostrophe | "’"
  underscore | "_"
  dot        | "·"
}

fn typed_name(words: [Word], between: Joint, around: Joint) -> Text {
  edge = around.typed.trim()
  "{edge}{words.map(word => word.name).join(between.typed)}{edge}"
}

test "two names are one dancer just when they have the same words" (joints: [Joint; 4]) {
  spellings: List<List<Word>> = [[:dana], [:dan], [:dan, :a], [:a, :dan], [:dan, :a, :dana]]
  for first in spellings {
    for second in spellings {
      expect (first == second) == share_a_dancer(
        typed_name(first, joints[0], joints[1]),
        typed_name(second, joints[2], joints[3]),
      )
    }
  }
}

// This has no list of marks, so it covers any that a name is allowed later. Each is used twice,
// since quotes come in pairs. An invisible character parts nothing that a reader can see.
test "whatever marks or spaces part a name's words, it's the same dancer or it's refused" {
  var parting = List<Char>()
  for code in 0..0x10000 {
    char = Char.of(u32(code)) else continue
    if char == ',' or is_spelled_with(char) or unicode.is_default_ignorable(char) { continue }
    read = parse("piece A: Ana{char}Bo{char}Lee") catch _ { continue }
    expect read.dancers.keys() == ["ana bo lee"]
    parting.push(char)
  }

  expect " -'._\"“”".chars.all(char => parting.has(char))
  for first in parting {
    for second in parting {
      for name in ["Ana{first}Bo{second}Lee", "Ana{first}{second}Bo{second}{first}Lee"] {
        read = parse("piece A: {name}") catch _ { continue }
        expect read.dancers.keys() == ["ana bo lee"]
      }
    }
  }
}

// This doesn't ask which lines are refused, only that one which is read loses nobody.
test "whatever mark follows a dancer, she's in the cast or the line is refused" {
  for code in 0..0x3100 {
    mark = Char.of(u32(code)) else continue
    if not unicode.is_punctuation_or_symbol(mark) or mark is '"' | '“' | '”' { continue }
    for rest in ["Ben", "note: Ben"] {
      read = parse("piece A: Ana {mark} {rest}") catch _ { continue }
      expect read.concert.pieces[0].cast.has("ana")
    }
  }
}

test "a name in quotes isn't cut in two at its comma" with scenarios {
  check_refusal(
    "piece A: \"Smith, Ana\"\npiece B: \"Smith, Cleo\"\n",
    "line 1: {refusals.unmatched_quote}",
  )
}

test "quotes that are matched within a name are read" with scenarios {
  input = """
    piece Hello, Goodbye: “Ben”, "Cleo"
    piece Salt: Ana "Bo" Lee
    piece Hush: Ana Bo Lee, Dev
    piece Ember: Ben, Cleo
    """
  expected = """
    4 pieces, 4 dancers and no intermission.
    In only one piece (check the spelling): Dev

    ORDERS
    24  in all
     8  with time for every costume change

    ORDERS WITH EACH PIECE IN EACH SLOT
    Piece           Slot 1  Slot 2  Slot 3  Slot 4  Total
    Hello, Goodbye       2       2       2       2      8
    Salt                 2       2       2       2      8
    Hush                 2       2       2       2      8
    Ember                2       2       2       2      8
    Total                8       8       8       8

    """
  check_report(input, expected)
}

test "a missing space beside a double quote doesn't make one dancer into two" with scenarios {
  input = """
    piece Tidal: Ana "Bo" Lee
    piece Ember: Ana "Bo"Lee
    """
  expected = """
    2 pieces, 1 dancer and no intermission.

    ORDERS
    2  in all
    0  with time for every costume change

    No order works, even without requests. Change a cast, a rule or the intermission.
    Recasting would have to clear 1 clash:
      Tidal and Ember: Ana "Bo" Lee
    With the intermission after slot 1: 2 orders

    """
  check_report(input, expected, options: "")
}

test "apostrophes from other keyboards match, in names and titles" with scenarios {
  input = """
    roster: O'Neil, D`Arcy
    piece Pele's Fire: O\u{ff07}Neil
    piece Ember: O\u{b4}Neil
    piece Salt: D\u{2032}Arcy
    piece Hush: D\u{201b}Arcy
    rule: Pele\u{ff07}s Fire opens the show
    request Maya: Salt is in slot 2
    """
  expected = """
    4 pieces, 2 dancers and no intermission.

    ORDERS
    24  in all
     8  with time for every costume change
     2  and with 1 rule
     1  and with 1 of 1 request granted

    REQUESTS (the cost is the share of orders that a request removes)
    1. Maya: Salt is in slot 2
       Granted.
       Alone:            costs  50.0%, leaving 1 of 2 orders

    ORDERS WITH EACH PIECE IN EACH SLOT
    Piece        Slot 1  Slot 2  Slot 3  Slot 4  Total
    Pele's Fire       1       0       0       0      1
    Ember             0       0       1       0      1
    Salt              0       1       0       0      1
    Hush              0       0       0       1      1
    Total             1       1       1       1

    SAMPLE PROGRAMS (1 of 1)
    Program 1
       1. Pele's Fire
       2. Salt
       3. Ember
       4. Hush

    """
  check_report(input, expected, options: "")
}
