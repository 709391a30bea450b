// Makes up a show, types it as a producer might, and works out its report by listing every order.
// It shares no code and no types with the program, and knows a piece only by its title.
import random

// Some titles start with another, or hold a wording or a mark.
const titles: List<Text> = [
  "Love", "Love Is Not Enough", "Before Dawn", "Study #2: Water", "Hello, Goodbye", "Café", "7",
]

const dancers: List<Text> = ["Ana Ruiz", "Ben", "Chloé", "Dev O'Neil", "Esme-Jo"]

// An order as the audience sees it, with the intermission as one of its items.
type Evening = List<Text>

const pause = "-- intermission --"

data Sentence { title: Text, is_negated: Bool, wording: Wording }
data Rule { sentence: Sentence, line: Text }
type Section = show | first_half | second_half
type Side = before | after | right_before | right_after | next_to

type Wording =
  | opens(Section)
  | closes(Section)
  | within(Section)
  | slots(first: Int, last: Int)
  | beside(Side, other: Text)

pub type Show {
  casts: Map<Text, List<Text>>,
  intermission: Int?,
  roster: List<Text>? = none,
  rules: List<Rule> = [],
  requests: List<Sentence> = [],
}

pub fn Show.random(edit rng: random.Rng) -> Show {
  var chosen = copy titles
  rng.shuffle(edit chosen)
  size = 1 + max(rng.below(6), rng.below(6))
  var show = Show { casts: Map(), intermission: none }
  for title in chosen[..size] {
    var cast = List<Text>()
    for _ in 0..rng.below(3) { cast.push_unique(pick(edit rng, dancers)) }
    show.casts[title] = cast
  }

  if size > 1 and rng.below(4) > 0 { show.intermission = 1 + rng.below(size - 1) }
  for _ in 0..rng.below(3) {
    sentence = show.random_sentence(edit rng)
    show.rules.push(Rule { sentence, line: respelled(edit rng, "rule: {sentence.typed()}") })
  }

  for _ in 0..rng.below(9) { show.requests.push(show.random_sentence(edit rng)) }

  show
}

// The roster has everyone who's in a piece, and some who aren't, in any order.
pub fn Show.add_roster(edit self, edit rng: random.Rng) {
  extras = List.filled_by(1 + rng.below(3), _ => pick(edit rng, dancers))
  var roster = dancers.filter(dancer => @is_cast(dancer) or extras.has(dancer))
  rng.shuffle(edit roster)
  @roster = roster
}

fn Show.is_cast(self, dancer: Text) -> Bool { @casts.any((_, cast) => cast.has(dancer)) }

fn pick<T: Copy>(edit rng: random.Rng, choices: [T]) -> T { choices[rng.below(choices.size)] }

fn Show.random_sentence(self, edit rng: random.Rng) -> Sentence {
  title = pick(edit rng, @casts.keys())
  others = @casts.keys().filter(other => other != title)
  section: Section = if @intermission is none { :show } else { pick(edit rng, Section.all) }
  first = 1 + rng.below(@casts.size)
  wording: Wording = match rng.below(if others.is_empty() { 4 } else { 8 }) {
    0 => :opens(section)
    1 => :closes(section)
    2 => :within(section)
    3 => :slots(first, first + rng.below(@casts.size - first + 1))
    else => :beside(pick(edit rng, Side.all), pick(edit rng, others))
  }

  Sentence { title, is_negated: rng.below(2) == 0, wording }
}

fn Sentence.typed(self) -> Text {
  verb = if @is_negated { "is not" } else { "is" }
  words = match @wording {
    :opens(section) => "{if @is_negated { "does not open" } else { "opens" }} the {section.name}"
    :closes(section) => "{if @is_negated { "does not close" } else { "closes" }} the {section.name}"
    :within(section) => "{verb} in the {section.name}"
    :slots(first, last) if first == last => "{verb} in slot {first}"
    :slots(first, last) => "{verb} in slots {first} to {last}"
    :beside(side, other) => "{verb} {side.name} {other}"
  }

  "{@title} {words.replace("_", " ")}"
}

// Returns the producer's file. The kinds of line are mixed together, and each keeps its own order.
pub fn Show.typed(self, edit rng: random.Rng) -> Text {
  var seen = Set<Text>(), pieces = List<Text>()
  for title, cast in @casts {
    // The report shows a name as it was first spelled.
    names = cast.map(name => if seen.add(name) { name } else { respelled(edit rng, name) })
    pieces.push("piece {if title.has(':') { "\"{title}\"" } else { title }}: {names.join(", ")}")
  }

  var kinds: List<List<Text>> = [
    pieces,
    @rules.map(rule => rule.line),
    List.filled_by(@requests.size, at => "request Maker {at}: {@requests[at].typed()}"),
    ["", "# piece Cut: Ben"],
  ]

  if @intermission is some(after) { kinds.push(["intermission after {after}"]) }
  if @roster is some(roster) {
    // The report shows someone who's in no piece as the roster spells her.
    names = roster.map(name => if @is_cast(name) { respelled(edit rng, name) } else { name })
    kinds.push(names.chunks(1 + rng.below(4)).map(line => "roster: {line.join(", ")}"))
  }

  var lines = List<Text>()
  while kinds.any(kind => not kind.is_empty()) {
    edit kind = kinds[rng.below(kinds.size)]
    if not kind.is_empty() { lines.push(kind.remove(0)) }
  }

  lines.join(pick(edit rng, ["\n", "\r\n"]))
}

fn respelled(edit rng: random.Rng, text: Str) -> Text {
  match rng.below(4) {
    0 => text.upper_ascii()
    1 => " {text.replace(" ", " \u{a0}")} "
    2 => text.replace("é", "e\u{301}").replace("'", "’")
    else => text
  }
}

fn Show.evenings(self) -> List<Evening> {
  var evenings: List<Evening> = [[]]
  for title, _ in @casts {
    evenings = evenings.flat_map(start => {
      List.filled_by(start.size + 1, at => start[..at] + [title] + start[at..])
    })
  }

  if @intermission is some(after) {
    for edit evening in evenings { evening.insert(after, pause) }
  }

  evenings
}

fn Show.leaves_time(self, evening: Evening) -> Bool {
  every at in 1..evening.size {
    @casts.get(evening[at - 1]) is not some(earlier)
      or @casts.get(evening[at]) is not some(later)
      or not earlier.any(dancer => later.has(dancer))
  }
}

fn pieces_in(evening: Evening, section: Section) -> List<Text> {
  match section {
    :show => evening.filter(item => item != pause)
    :first_half => evening[..position(evening, pause)]
    :second_half => evening[position(evening, pause) + 1..]
  }
}

fn position(evening: Evening, item: Str) -> Int {
  evening.find(item) else panic("an evening has every item")
}

fn Sentence.is_true_of(self, evening: Evening) -> Bool {
  is_so = match @wording {
    :opens(section) => pieces_in(evening, section).first() == @title
    :closes(section) => pieces_in(evening, section).last() == @title
    :within(section) => pieces_in(evening, section).has(@title)
    :slots(first, last) => pieces_in(evening, :show)[first - 1..last].has(@title)
    :beside(side, other) => {
      gap = position(evening, other) - position(evening, @title)
      match side {
        :before => gap > 0
        :after => gap < 0
        :right_before => gap == 1
        :right_after => gap == -1
        :next_to => gap.abs() == 1
      }
    }
  }

  is_so != @is_negated
}

// Stands in the report for the first part of some advice, which may have several right answers.
pub const recasting_mark = "(recasting)\n"

pub data Expected {
  report: Text,                 // It has single spaces, and stops before the samples.
  recastings: List<Set<Text>>,  // For each mark in the report, all that may be printed there.
  programs: List<Text>,         // Each program that may be offered.
}

pub fn Show.expected(self) -> Expected {
  all = @evenings()
  rested = all.filter(evening => @leaves_time(evening))
  possible = rested.filter(evening => @rules.all(rule => rule.sentence.is_true_of(evening)))
  var report = "{@summary()}\nORDERS\n{all.size} in all\n"
  report += "{rested.size} with time for every costume change\n"
  if not @rules.is_empty() {
    report += "{possible.size} and with {@rules.size.with_noun("rule")}\n"
  }

  if possible.is_empty() {
    report += "\nNo order works, even without requests. Change a cast, a rule or the intermission.\n"
    return Expected { report: report + @advice([]), recastings: [@recastings([])], programs: [] }
  }

  met = possible.map(evening => @requests.map(request => request.is_true_of(evening)))
  var granted = List<Int>()
  for request in 0..@requests.size {
    if meeting(met, granted + [request]) > 0 { granted.push(request) }
  }

  left = possible.filter(evening => granted.all(request => @requests[request].is_true_of(evening)))
  var recastings = List<Set<Text>>()
  if not @requests.is_empty() {
    report += "{left.size} and with {granted.size} of {@requests.size.with_noun("request")} granted\n"
    report += "\nREQUESTS (the cost is the share of orders that a request removes)\n"
    for at, request in @requests {
      report += "{at + 1}. Maker {at}: {request.typed()}\n{outcome(met, granted, at)}"
      if meeting(met, [at]) == 0 {
        report += @advice([request])
        recastings.push(@recastings([request]))
      }
    }
  }

  Expected {
    report: report + @grid(left),
    recastings,
    programs: left.map(evening => listing(evening)),
  }
}

// `asked` has the impossible request, if there is one.
fn Show.advice(self, asked: [Sentence]) -> Text {
  var text: Text = recasting_mark
  for at, rule in @rules {
    count = Show { ..self, rules: @rules[..at] + @rules[at + 1..] }.orders_meeting(asked)
    if count > 0 {
      text += "Without the rule \"{rule.wording()}\": {count.with_noun("order")}\n"
    }
  }

  aim = @intermission.map(after => F64(after)) else F64(@casts.size) / 2.0
  var shift = "", distance = F64.infinity()
  for after in 1..@casts.size {
    count = Show { ..self, intermission: after }.orders_meeting(asked)
    if count > 0 and (F64(after) - aim).abs() < distance {
      distance = (F64(after) - aim).abs()
      shift = "With the intermission after slot {after}: {count.with_noun("order")}\n"
    }
  }

  text + shift
}

fn Show.recastings(self, asked: [Sentence]) -> Set<Text> {
  lineups = @lineups_meeting(asked)
  fewest = lineups.map(evening => @clash_count(evening)).min() else return @blames(asked)
  best = lineups.filter(evening => @clash_count(evening) == fewest)
  heading = "Recasting would have to clear {fewest.with_noun("clash", "clashes")}:\n"
  Set.of(best.map(evening => heading + @clash_lines(evening)))
}

fn Show.dancers_in(self, first: Str, second: Str) -> List<Text> {
  dancers.filter(dancer => [first, second].all(item => @casts.get(item)?.has(dancer) == true))
}

fn Show.clash_count(self, evening: Evening) -> Int {
  List.filled_by(evening.size - 1, at => @dancers_in(evening[at], evening[at + 1]).size).sum()
}

fn Show.clash_lines(self, evening: Evening) -> Text {
  in_file = @casts.keys()
  var text = ""
  for at, first in in_file {
    for second in in_file[at + 1..] {
      both = @dancers_in(first, second)
      if (position(evening, first) - position(evening, second)).abs() == 1 and not both.is_empty() {
        text += "{first} and {second}: {both.join(", ")}\n"
      }
    }
  }

  text
}

// Tries every set of rules.
fn Show.blames(self, asked: [Sentence]) -> Set<Text> {
  var sets: List<List<Rule>> = [[]], blames = Set<Text>()
  for rule in @rules { sets += sets.map(set => set + [rule]) }
  for set in sets {
    spared = List.filled_by(set.size, at => set[..at] + set[at + 1..])
    if @has_lineup(set, asked) or not spared.all(rest => @has_lineup(rest, asked)) { continue }
    lines = set.map(rule => "rule: {rule.wording()}\n").join("")
    blames.add("Recasting can't help{if set.is_empty() { "." } else { ", because of:" }}\n{lines}")
  }

  blames
}

fn Show.has_lineup(self, rules: [Rule], asked: [Sentence]) -> Bool {
  not Show { ..self, rules }.lineups_meeting(asked).is_empty()
}

fn Rule.wording(self) -> Text { @line.replace("\u{a0}", " ").words().list()[1..].join(" ") }

fn Show.lineups_meeting(self, asked: [Sentence]) -> List<Evening> {
  conditions = @rules.map(rule => rule.sentence) + asked
  @evenings().filter(evening => conditions.all(condition => condition.is_true_of(evening)))
}

fn Show.orders_meeting(self, asked: [Sentence]) -> Int {
  @lineups_meeting(asked).count(evening => @leaves_time(evening))
}

fn Show.summary(self) -> Text {
  pieces_of = dancers.map(dancer => (dancer, @casts.count((_, cast) => cast.has(dancer))))
  company = pieces_of.count(((_, pieces)) => pieces > 0)
  once = pieces_of.filter(((_, pieces)) => pieces == 1).map(((dancer, _)) => dancer)
  (heading, listed) = if @roster is some(roster) {
    (
      "On the roster but in no piece",
      dancers.filter(name => roster.has(name) and not @is_cast(name)),
    )
  } else {
    ("In only one piece (check the spelling)", once)
  }

  rest = @intermission.map(after => "an intermission after slot {after}") else "no intermission"
  var text = "{@casts.size.with_noun("piece")}, {company.with_noun("dancer")} and {rest}.\n"
  if not listed.is_empty() { text += "{heading}: {listed.join(", ")}\n" }
  for title, cast in @casts {
    if cast.is_empty() { text += "A piece with no cast: {title}\n" }
  }

  text
}

// `met` has a row for each order that works, which says whether it meets each request.
fn meeting(met: [List<Bool>], chosen: [Int]) -> Int {
  met.count(row => chosen.all(request => row[request]))
}

fn outcome(met: [List<Bool>], granted: [Int], request: Int) -> Text {
  var text = "{verdict(met, granted, request)}\nAlone: {cost(met.size, meeting(met, [request]))}\n"
  if granted.has(request) and granted.size > 1 {
    others = granted.filter(other => other != request)
    text += "After the others: {cost(meeting(met, others), meeting(met, granted))}\n"
  }

  text
}

fn verdict(met: [List<Bool>], granted: [Int], request: Int) -> Text {
  if granted.has(request) { return "Granted." }
  if meeting(met, [request]) == 0 {
    return "Impossible: no order meets it, whatever happens to the other requests."
  }

  // Letting off the latest suspects first leaves the blame on earlier requests.
  var rivals = copy granted
  for suspect in reverse granted {
    rest = rivals.filter(rival => rival != suspect)
    if meeting(met, rest + [request]) == 0 { rivals = rest }
  }

  numbers = rivals.map(rival => "{rival + 1}").join(", ")
  if rivals.size == 1 { return "Not granted: it conflicts with request {numbers}." }
  "Not granted: it conflicts with requests {numbers} taken together."
}

// With at most 720 orders, no share rounds to nothing or to everything.
fn cost(before: Int, after: Int) -> Text {
  var tenths = (before - after) * 1000 / before
  twice_the_rest = (before - after) * 1000 % before * 2
  if twice_the_rest > before or (twice_the_rest == before and tenths % 2 == 1) { tenths += 1 }
  share = if after == 0 or after == before {
    "{tenths / 10}"
  } else {
    "{tenths / 10}.{tenths % 10}"
  }

  "costs {share}%, leaving {after} of {before.with_noun("order")}"
}

fn Show.grid(self, evenings: [Evening]) -> Text {
  orders = evenings.map(evening => pieces_in(evening, :show))
  headings = List.filled_by(@casts.size, slot => " Slot {slot + 1}")
  var text = "\nORDERS WITH EACH PIECE IN EACH SLOT\nPiece{headings.join("")} Total\n"
  for title, _ in @casts {
    cells = List.filled_by(@casts.size, slot => " {orders.count(order => order[slot] == title)}")
    text += "{title}{cells.join("")} {orders.size}\n"
  }

  "{text}Total{" {orders.size}".repeat(@casts.size)}\n"
}

fn listing(evening: Evening) -> Text {
  order = pieces_in(evening, :show)
  evening.map(item => order.find(item).map(slot => "{slot + 1}. {item}") else item).join("\n")
}
