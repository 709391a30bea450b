// A slow and obvious model for the tests. It lists every order and checks each as a stage manager
// would, and shares only its types with the program.
import ./concert { Concert, Condition, Piece, Place, Relation, Section }

// Generated concerts draw on few pieces and dancers, so that casts and rules often collide.
type Index = Int where 0 <= it < 6
type Dancer = ana | ben | cleo | dev | eli | fay

// A generated rule or request, which `Sketch.conditions` fits to a concert.
pub type ConditionSketch =
  | slots(piece: Index, first: Index, length: Index, is_wanted: Bool)
  | section(piece: Index, Spot, Section, is_wanted: Bool)
  | relative(piece: Index, Relation, other: Index, is_wanted: Bool)

pub type Spot = start | end | anywhere

pub data Sketch { last_piece: Index, roles: List<(Dancer, Index)>, intermission: Index }

pub fn Sketch.size(self) -> Int { @last_piece + 1 }

pub fn Sketch.concert(self, rules: [ConditionSketch]) -> Concert {
  var pieces = List.filled_by(@size(), piece => Piece { title: "P{piece}", cast: Set() })
  for (dancer, piece) in @roles {
    if piece < pieces.size { pieces[piece].cast.add(dancer.name) }
  }

  intermission: Int? = if 0 < @intermission < pieces.size { @intermission } else { none }
  Concert { pieces, intermission, rules: @conditions(rules) }
}

// A concert's file can't relate a piece to itself, or name a half if there's no intermission.
pub fn Sketch.conditions(self, sketched: [ConditionSketch]) -> List<Condition> {
  var conditions = List<Condition>()
  for condition in sketched {
    match condition {
      :slots(piece, from, length, is_wanted) => {
        first = from % @size()
        last = min(first + length, @last_piece)
        conditions.push(Condition { piece: piece % @size(), place: :slots(first, last), is_wanted })
      }
      :section(piece, spot, wanted, is_wanted) => {
        section = if 0 < @intermission < @size() { wanted } else { Section.show }
        place: Place = match spot {
          :start => :opens(section)
          :end => :closes(section)
          :anywhere => :within(section)
        }

        conditions.push(Condition { piece: piece % @size(), place, is_wanted })
      }
      :relative(piece, relation, other, is_wanted) => if piece % @size() != other % @size() {
        conditions.push(Condition {
          piece: piece % @size(),
          place: :relative(relation, other % @size()),
          is_wanted,
        })
      }
    }
  }

  conditions
}

// A concert whose casts are written as "ana ben".
pub fn concert_of(casts: [Str], intermission: Int? = none, rules: [Condition] = []) -> Concert {
  pieces = List.filled_by(casts.size, piece => Piece {
    title: "P{piece}",
    cast: Set.of(casts[piece].words().map(name => "{name}")),
  })

  Concert { pieces, intermission, rules: copy rules }
}

// Sixteen solos, which can run in any order.
pub fn solos() -> List<Str> { "a b c d e f g h i j k l m n o p".words().list() }

// Returns every order that works, in dictionary order.
pub fn working_orders(concert: Concert) -> List<List<Int>> {
  lineups_keeping_rules(concert).filter(order => works(concert, order)).sorted()
}

pub fn lineups_keeping_rules(concert: Concert) -> List<List<Int>> {
  var orders: List<List<Int>> = [[]]
  for piece in 0..concert.pieces.size {
    var longer = List<List<Int>>()
    for order in orders {
      for at in 0..=order.size { longer.push(order[..at] + [piece] + order[at..]) }
    }

    orders = longer
  }

  orders.filter(order => keeps_rules(concert, order))
}

pub fn works(concert: Concert, order: [Int]) -> Bool {
  if order.sorted() != List.filled_by(concert.pieces.size, piece => piece) { return false }
  clashes(concert, order) == 0 and keeps_rules(concert, order)
}

pub fn clashes(concert: Concert, order: [Int]) -> Int {
  var count = 0
  for slot in 1..order.size {
    if concert.intermission == slot { continue }
    for dancer in concert.pieces[order[slot]].cast {
      if concert.pieces[order[slot - 1]].cast.has(dancer) { count += 1 }
    }
  }

  count
}

fn keeps_rules(concert: Concert, order: [Int]) -> Bool {
  concert.rules.all(rule => is_there(concert, order, rule) == rule.is_wanted)
}

fn is_there(concert: Concert, order: [Int], rule: Condition) -> Bool {
  match rule.place {
    :slots(first, last) => order[first..last + 1].has(rule.piece)
    :opens(section) => pieces_in(concert, order, section).first() == rule.piece
    :closes(section) => pieces_in(concert, order, section).last() == rule.piece
    :within(section) => pieces_in(concert, order, section).has(rule.piece)
    :relative(relation, other) => {
      gap = position(concert, order, other) - position(concert, order, rule.piece)
      match relation {
        :before => gap > 0
        :after => gap < 0
        :right_before => gap == 1
        :right_after => gap == -1
        :next_to => gap.abs() == 1
      }
    }
  }
}

fn pieces_in(concert: Concert, order: [Int], section: Section) -> List<Int> {
  if section is :show { return order }
  after = concert.intermission else panic("only a show with an intermission has halves")
  if section is :first_half { order[..after] } else { order[after..] }
}

// A piece's place in the evening, where the intermission takes up a place too.
fn position(concert: Concert, order: [Int], piece: Int) -> Int {
  slot = order.find(piece) else panic("an order has every piece")
  if concert.intermission is some(at) and slot >= at { slot + 1 } else { slot }
}
