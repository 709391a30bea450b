// Tests the kinds of line, and the checks on a whole file. Names, titles and the roster have test
// files of their own.
import server/scenarios
import ./command { check_refusal }
import ./refusals { error_in }

const every_kind_of_line = """
  # Lines may name a piece before it's listed.
  Request Maya Okafor: Ember opens the second half
  rule: Study #2: Water is not next to Ember

  roster: Cleo, ANA  RUIZ
  piece "Study #2: Water": Ana  Ruiz, Ben
  piece Ember: ana ruiz , Cleo
  PIECE Film:
  intermission after 1
  Roster : Dev, Ben
  """

test "every kind of line is read" {
  ending = each("\n", "\r\n")
  kept_apart = Condition { piece: 0, place: :relative(:next_to, 1), is_wanted: false }
  expect parse(every_kind_of_line.replace("\n", ending)) == Plan {
    concert: Concert {
      pieces: [
        Piece { title: "Study #2: Water", cast: Set.of(["ana ruiz", "ben"]) },
        Piece { title: "Ember", cast: Set.of(["ana ruiz", "cleo"]) },
        Piece { title: "Film", cast: Set() },
      ],
      intermission: 1,
      rules: [kept_apart],
    },
    rules: [Rule { sentence: "Study #2: Water is not next to Ember", condition: kept_apart }],
    requests: [
      Request {
        choreographer: "Maya Okafor",
        sentence: "Ember opens the second half",
        condition: Condition { piece: 1, place: :opens(:second_half) },
      },
    ],
    dancers: Map.of_pairs([("ana ruiz", "Ana Ruiz"), ("ben", "Ben"), ("cleo", "Cleo")]),
    roster: Map.of_pairs([
      ("cleo", "Cleo"),
      ("ana ruiz", "ANA RUIZ"),
      ("dev", "Dev"),
      ("ben", "Ben"),
    ]),
  }
}

test "a line that isn't understood is refused, with its number" {
  expect error_in("Cleo, Dev")
    == "3: a line has to start with roster, piece, intermission, rule, request or #"
  expect error_in(each("piece C", "piece: Cleo")) == "3: {refusals.expected_piece}"
  expect error_in("\npiece a: Cleo") == "4: there's already a piece called \"a\""
  expect error_in("rule A opens the show") == "3: expected \"rule: SENTENCE\""
  expect error_in(each("request Maya", "request: A opens the show"))
    == "3: {refusals.expected_request}"
  expect error_in("request Maya: A is before C") == "3: there's no piece called \"c\""
  expect error_in("# old line endings\rpiece C: Cleo") == "3: this line has a control character"
}

test "a sentence that can't be used is refused, as a rule or as a request" {
  (sentence, message) = each(
    ("A is next to A", "a piece can't be placed relative to itself"),
    ("A is in slot 3", "a slot has to be a number from 1 to 2"),
    ("A is in slots 2 to 1", "the lower slot has to come first"),
    ("A is in slots 1-2", "can't understand \"1-2\" (--help lists the wordings)"),
    ("A opens the first half", refusals.no_halves),
    ("A is before B # for now", "there's no piece called \"b # for now\""),
    ("A is before B, and opens the show", "there's no piece called \"b, and opens the show\""),
  )
  expect error_in("{each("rule", "request Maya")}: {sentence}") == "3: {message}"
}

test "any kind of space may pad a line" {
  padded = every_kind_of_line.replace(" ", " \u{a0}").replace("\n", "\u{a0}\t\n\u{a0}")
  expect parse(padded) == parse(every_kind_of_line)
}

test "the start of a title isn't taken for a request's choreographer" {
  pieces = "piece \"Reprise: A\": Cleo"
  expect error_in("{pieces}\nrequest Reprise: A closes the show")
    == "4: {refusals.part_of_a_title("Reprise")}"
}

test "whatever the titles, a request needs a choreographer and is about the piece that it names" {
  titles = ["Tidal", "Reprise", "Reprise: Tidal", "Act 2 : Reprise: Tidal"]
  pieces = titles.map(title => "piece \"{title}\":\n").join("")
  piece = each(0..titles.size)
  quote = each("", "\"")
  predicate = each("closes the show", "is not in slot 2")
  sentence = "{quote}{titles[piece]}{quote} {predicate}"
  respaced = sentence.replace(": ", each(": ", ":", " : "))
  expect parse("{pieces}request {respaced}") fails Error { line_number: 5, .. }
  expect parse("{pieces}request Maya: {sentence}").requests[0].condition.piece == piece
}

test "there's at most one intermission, and it's between two pieces" {
  expect error_in("intermission after {each(-1, 0, 2)}")
    == "3: the intermission has to come between two pieces, and the show has 2"
  expect error_in("intermission after A") == "3: expected \"intermission after NUMBER\""
  expect error_in("intermission after 1\nintermission after 1")
    == "4: the show already has an intermission"
}

test "the intermission is checked first, then the roster, and then each sentence in turn" {
  (rule, request) = ("rule: A is before C", "request Maya: A is before D")
  expect error_in("{rule}\n{request}") == "3: there's no piece called \"c\""
  expect error_in("{request}\n{rule}") == "3: there's no piece called \"d\""
  expect error_in("{rule}\nroster: Ana") == "2: {refusals.not_on_roster("Ben")}"
  expect error_in("{rule}\nroster: Ana\nintermission after 2").starts_with("5: the intermission")
}

test "a concert has from one to sixteen pieces" {
  expect parse("# nothing yet") fails Error { line_number: none, .. }
  more = List.filled_by(15, index => "piece P{index}: Cleo")
  expect error_in(more[..14].join("\n")) == "no error"
  expect error_in(more.join("\n")) == "17: {refusals.too_many_pieces}"
}

test "a damaged file is read in full or refused, without a panic" (
  at: u16,
  removed: u8,
  added: Text,
) {
  bytes = every_kind_of_line.bytes
  start = Int(at) % bytes.size
  end = min(start + removed % 8, bytes.size)
  text = concat([bytes[..start], added, bytes[end..]]).utf8_lossy()
  read = parse(text) catch _ { return }

  // Each name on a roster's line, and each other line that isn't blank or a comment, has added one
  // thing to the plan.
  lines = text.lines().map(line => unicode.trim(line))
  rosters = lines.filter(line => line.lower_ascii().starts_with("roster"))
  show = read.concert
  expect rosters.sum(line => line.count(",") + 1) == read.roster.size
  expect lines.count(line => not line.is_empty() and not line.starts_with("#")) - rosters.size
    == show.pieces.size + show.rules.size + read.requests.size + Int(show.intermission is not none)
}

test "the command refuses a request that starts with part of a title" with scenarios {
  input = """
    piece Tidal: Ana
    piece "Reprise: Tidal": Ben
    request Reprise: Tidal closes the show
    """
  check_refusal(input, "line 3: {refusals.part_of_a_title("Reprise")}")
}

test "the command refuses a request about a half, if there's no intermission" with scenarios {
  input = "piece Tidal: Ana\npiece Ember: Ben\nrequest Maya: Tidal opens the second half\n"
  check_refusal(input, "line 3: {refusals.no_halves}")
}

test "the command refuses a seventeenth piece" with scenarios {
  input = List.filled_by(17, at => "piece Study {at + 1}: Dancer {at + 1}\n").join("")
  check_refusal(input, "line 17: {refusals.too_many_pieces}")
}
