// Reads the producer's file. Its lines may come in any order, and look like this:
//
//     roster: Ana, Ben, Chloe
//     piece Tidal: Ana, Ben
//     intermission after 4
//     rule: Tidal is not next to Ember
//     request Maya: Tidal opens the second half
import unicode
import ./concert { Concert, Condition, Piece, max_pieces }
import ./names
import ./spelling { tidy }
import ./titles
import ./sentences

// A rule and a request each keep their sentence as it's typed, for the report.
pub data Rule { sentence: Text, condition: Condition }
pub data Request { choreographer: Text, sentence: Text, condition: Condition }

pub data Plan {
  concert: Concert,
  rules: List<Rule>,
  requests: List<Request>,
  dancers: Map<Text, Text>,  // The key of each dancer in a piece, and her name as first spelled.
  roster: Map<Text, Text>,   // The same for the roster. It's empty only if the file has none.
} where concert.rules == rules.map(rule => rule.condition)

pub fn Plan.wishes(self) -> List<Condition> { @requests.map(request => request.condition) }

pub spec fn keeps_to_roster(pieces: [Piece], roster: Map<Text, Text>) -> Bool {
  roster.is_empty() or every piece in pieces {
    every dancer in piece.cast { roster.has(dancer) }
  }
}

pub data Error { line_number: Int?, message: Text }

pub Error is Shown {
  fn text(self) -> Text {
    if @line_number is some(number) { "line {number}: {@message}" } else { @message }
  }
}

// What the lines say. Casts, sentences and the intermission can't be checked until all are read.
type Draft {
  pieces: List<Piece> = [],
  dancers: Map<Text, Mention> = Map(),  // In the order of the file.
  roster: Map<Text, Text> = Map(),
  intermission: Intermission? = none,
  sentences: List<Sentence> = [],
}
  claim every piece in @pieces {
    every dancer in piece.cast { @dancers.has(dancer) }
  }

type Name { key: Text, typed: Text }

// Where a cast first names a dancer.
type Mention { line_number: Int, typed: Text }

type Intermission { line_number: Int, after: Int }

// A rule has no choreographer.
type Sentence { line_number: Int, choreographer: Text?, text: Text }

type BadLine { message: Text }

pub fn parse(text: Str) -> Plan {
  claim if succeeds { keeps_to_roster(result.concert.pieces, result.roster) }

  var draft = Draft {}
  for index, line in text.lines() {
    line_number = index + 1
    draft.add_line(line_number, line) catch e { refuse_at(line_number, e.message) }
  }

  draft.finish()
}

// Refuses the line that's being read, whose number `parse` adds.
fn refuse(message: Str) -> never { fail BadLine { message } }

fn refuse_at(line_number: Int?, message: Str) -> never { fail Error { line_number, message } }

fn Draft.add_line(edit self, line_number: Int, typed: Str) {
  // Refusing these also makes every name safe to print.
  if typed.chars.any(char => char != '\t' and char.is_unsafe_to_print()) {
    refuse("this line has a control character")
  }

  line = unicode.trim(typed)
  if line.is_empty() or line.starts_with("#") { return }
  (keyword, rest) = unicode.split_prefix_where(line, char => unicode.is_letter(char))
  match keyword.lower_ascii() {
    "roster" => @add_to_roster(rest)  // These two aren't tidied, since a tab among names matters.
    "piece" => @add_piece(line_number, rest)
    "intermission" => @set_intermission(line_number, tidy(rest))
    "rule" => @add_rule(line_number, tidy(rest))
    "request" => @add_request(line_number, tidy(rest))
    else => refuse("a line has to start with roster, piece, intermission, rule, request or #")
  }
}

fn Draft.add_to_roster(edit self, text: Str) {
  listed = read_names(unicode.trim(text).strip_prefix(":") else "")
  if listed.is_empty() { refuse("expected \"roster: DANCER, DANCER\"") }
  for name in listed {
    // Two students of one name would be taken for one.
    if @roster.has(name.key) { refuse("\"{name.typed}\" is on the roster twice") }
    @roster[name.key] = tidy(name.typed)
  }
}

fn Draft.add_piece(edit self, line_number: Int, text: Str) {
  (typed_title, after) = titles.cut(unicode.trim(text))
  title = tidy(typed_title)
  key = titles.key(title)
  if after is not some(cast) or key.is_empty() {
    refuse("expected \"piece TITLE: DANCER, DANCER\"")
  }

  // Nothing tells "Study: Water: Ana" from "Tidal: Ana: lead", so neither colon can be chosen.
  if cast.has(':') {
    refuse("this line has a second colon: put the title in double quotes, or take out the note")
  }

  if @pieces.any(piece => titles.key(piece.title) == key) {
    refuse("there's already a piece called \"{title}\"")
  }

  if @pieces.size == max_pieces { refuse("a concert can have at most {max_pieces} pieces") }
  var piece = Piece { title, cast: Set() }
  for name in read_names(cast) {
    // Someone else was probably meant, who could then get two pieces in a row.
    if not piece.cast.add(name.key) { refuse("\"{name.typed}\" is in this cast twice") }
    _ = @dancers.get_or_insert(name.key, Mention { line_number, typed: name.typed })
  }

  @pieces.push(piece)
}

// Reads a cast, or a line of the roster.
fn read_names(text: Str) -> List<Name> {
  if unicode.trim(text).is_empty() { return [] }
  text.split(',').map(typed => read_name(unicode.trim(typed)))
}

fn read_name(typed: Str) -> Name {
  if names.has_unmatched_quote(typed) {
    refuse("a name has an unmatched quote: write each name without a comma in it")
  }

  name = tidy(typed)
  key = names.dancer_key(name)
  if key.is_empty() { refuse("a dancer's name is missing") }
  if not names.is_one_name(typed) {
    refuse("\"{name}\" doesn't look like one name: list only names, with commas between them")
  }

  if names.is_generation(key) {
    refuse("\"{name}\" looks like the end of a name: take out the comma before it")
  }

  Name { key, typed }
}

fn Draft.set_intermission(edit self, line_number: Int, text: Str) {
  if @intermission is not none { refuse("the show already has an intermission") }
  after = text.lower_ascii().strip_prefix("after ")?.to_int()
    else refuse("expected \"intermission after NUMBER\"")
  @intermission = Intermission { line_number, after }
}

fn Draft.add_rule(edit self, line_number: Int, text: Str) {
  sentence = text.strip_prefix(":") else refuse("expected \"rule: SENTENCE\"")
  @sentences.push(Sentence { line_number, choreographer: none, text: sentence.trim() })
}

fn Draft.add_request(edit self, line_number: Int, text: Str) {
  (choreographer, after) = text.cut(':')
  if after is not some(sentence) or choreographer.is_blank() {
    refuse("expected \"request CHOREOGRAPHER: SENTENCE\"")
  }

  @sentences.push(Sentence {
    line_number,
    choreographer: choreographer.trim(),
    text: sentence.trim(),
  })
}

fn Draft.finish(self) -> Plan {
  claim if succeeds { keeps_to_roster(result.concert.pieces, result.roster) }

  if @pieces.is_empty() { refuse_at(none, "there are no pieces") }
  @check_intermission()
  @check_roster()

  var concert = Concert { pieces: @pieces, intermission: @intermission?.after, rules: [] }
  (rules, requests) = read_sentences(concert, @sentences)
  concert.rules = rules.map(rule => rule.condition)
  dancers = Map.of_pairs(@dancers.map((key, mention) => (key, tidy(mention.typed))))
  Plan { concert, rules, requests, dancers, roster: @roster }
}

fn Draft.check_intermission(self) {
  if @intermission is some(intermission) and not (0 < intermission.after < @pieces.size) {
    refuse_at(
      intermission.line_number,
      "the intermission has to come between two pieces, and the show has {@pieces.size}",
    )
  }
}

fn Draft.check_roster(self) {
  claim if succeeds { keeps_to_roster(@pieces, @roster) }

  if @roster.is_empty() { return }
  for key, mention in @dancers {
    if not @roster.has(key) {
      refuse_at(mention.line_number, "\"{mention.typed}\" isn't on the roster")
    }
  }
}

// Rules and requests are read together, so that the error is the first one in the file.
fn read_sentences(concert: Concert, typed: [Sentence]) -> (List<Rule>, List<Request>) {
  var rules = List<Rule>(), requests = List<Request>()
  for sentence in typed {
    sentence.check_choreographer(concert.pieces)
    condition = sentences.read_condition(concert, sentence.text) catch mistake {
      refuse_at(sentence.line_number, mistake.message())
    }

    if sentence.choreographer is some(choreographer) {
      requests.push(Request { choreographer, sentence: sentence.text, condition })
    } else {
      rules.push(Rule { sentence: sentence.text, condition })
    }
  }

  (rules, requests)
}

fn Sentence.check_choreographer(self, pieces: [Piece]) {
  name = @choreographer else return
  if pieces.any(piece => splits_title(name, @text, piece.title)) {
    refuse_at(
      @line_number,
      "\"{name}\" may be part of a title: expected \"request CHOREOGRAPHER: SENTENCE\"",
    )
  }
}

// Without a choreographer, "request Reprise: Tidal closes the show" would be about Tidal.
fn splits_title(choreographer: Str, sentence: Str, title: Str) -> Bool {
  (start, some(rest)) = title.cut(':') else return false
  titles.key(choreographer) == titles.key(start)
    and titles.key(sentence).starts_with("{titles.key(rest)} ")
}
