// What the claims mean by an order that works, and by the number of such orders. These definitions
// are never run, and call none of the program's code.
import ./concert { Concert, Condition, Place, Relation }

part proofs/meaning, proofs/cells, proofs/lineups

pub spec fn works(concert: Concert, order: [Int]) -> Bool {
  order.size == concert.pieces.size and works_so_far(concert, order)
}

// The first few slots of an order have no fault among them.
pub spec fn works_so_far(concert: Concert, order: [Int]) -> Bool {
  has_no_repeat(concert, order)
    and leaves_time_to_change(concert, order)
    and every rule in concert.rules { meets(concert, order, rule) }
}

// Each slot has one of the concert's pieces, and no two have the same one.
pub spec fn has_no_repeat(concert: Concert, order: [Int]) -> Bool {
  every slot in 0..order.size {
    0 <= order[slot] < concert.pieces.size
      and every earlier in 0..slot { order[earlier] != order[slot] }
  }
}

// Nobody dances twice in a row, except around the intermission.
pub spec fn leaves_time_to_change(concert: Concert, order: [Int]) -> Bool {
  every slot in 1..order.size {
    concert.intermission == slot or not share_a_dancer(concert, order[slot - 1], order[slot])
  }
}

pub spec fn share_a_dancer(concert: Concert, first: Int, second: Int) -> Bool {
  0 <= first < concert.pieces.size
    and 0 <= second < concert.pieces.size
    and any dancer in concert.pieces[second].cast { concert.pieces[first].cast.has(dancer) }
}

pub spec fn meets(concert: Concert, order: [Int], condition: Condition) -> Bool {
  match condition.place {
    :relative(relation, other) => every slot in 0..order.size {
      every theirs in 0..order.size {
        if slot != theirs and order[slot] == condition.piece and order[theirs] == other {
          slots_relate(concert, slot, relation, theirs) == condition.is_wanted
        }
      }
    }
    else => every slot in 0..order.size {
      if order[slot] == condition.piece {
        is_in_place(concert, slot, condition.place) == condition.is_wanted
      }
    }
  }
}

// Whether a slot is one that the place names. Halves are where the intermission puts them.
pub spec fn is_in_place(concert: Concert, slot: Int, place: Place) -> Bool {
  opaque

  has_halves = concert.intermission is not none
  match place {
    :slots(first, last) => first <= slot <= last
    :opens(:show) => slot == 0
    :opens(:first_half) => has_halves and slot == 0
    :opens(:second_half) => concert.intermission is some(after) and slot == after
    :closes(:show) => slot == concert.pieces.size - 1
    :closes(:first_half) => concert.intermission is some(after) and slot == after - 1
    :closes(:second_half) => has_halves and slot == concert.pieces.size - 1
    :within(:show) => 0 <= slot < concert.pieces.size
    :within(:first_half) => concert.intermission is some(after) and 0 <= slot < after
    :within(:second_half) =>
      concert.intermission is some(after) and after <= slot < concert.pieces.size
    :relative(_, _) => false
  }
}

pub spec fn slots_relate(concert: Concert, slot: Int, relation: Relation, other: Int) -> Bool {
  match relation {
    :before => slot < other
    :after => slot > other
    :right_before => back_to_back(concert, slot, other)
    :right_after => back_to_back(concert, other, slot)
    :next_to => back_to_back(concert, slot, other) or back_to_back(concert, other, slot)
  }
}

pub spec fn back_to_back(concert: Concert, first: Int, second: Int) -> Bool {
  second == first + 1 and concert.intermission != second
}

// It has each piece once, and keeps the rules, whatever the casts.
pub spec fn keeps_rules(concert: Concert, lineup: [Int]) -> Bool {
  is_lineup(concert, lineup) and every rule in concert.rules { meets(concert, lineup, rule) }
}

pub spec fn is_lineup(concert: Concert, lineup: [Int]) -> Bool {
  lineup.size == concert.pieces.size and has_no_repeat(concert, lineup)
}

// A clash is one dancer in two consecutive pieces with no intermission between them.
pub spec fn clash_count(concert: Concert, lineup: [Int]) -> Int {
  slot = lineup.size - 1
  if slot <= 0 { return 0 }
  earlier = clash_count(concert, lineup[..slot])
  if concert.intermission == slot { return earlier }
  earlier + shared_count(concert, lineup[slot - 1], lineup[slot])
}

pub spec fn shared_count(concert: Concert, first: Int, second: Int) -> Int {
  if not (0 <= first < concert.pieces.size and 0 <= second < concert.pieces.size) { return 0 }
  concert.pieces[second].cast.keys().count(dancer => concert.pieces[first].cast.has(dancer))
}

pub spec fn dances_in(concert: Concert, dancer: Text, piece: Int) -> Bool {
  0 <= piece < concert.pieces.size and concert.pieces[piece].cast.has(dancer)
}

// Every way to fill `length` slots from `pieces` pieces, even those that use a piece twice.
pub spec fn sequences(pieces: Int, length: Int) -> List<List<Int>> {
  decreases length

  if length <= 0 { return [[]] }
  rests = sequences(pieces, length - 1)
  range_list(0, pieces).flat_map(first => rests.map(rest => [first] + rest))
}

pub spec fn order_count(concert: Concert) -> Int {
  sequences(concert.pieces.size, concert.pieces.size).count(order => works(concert, order))
}

pub spec fn puts(concert: Concert, order: [Int], piece: Int, slot: Int) -> Bool {
  works(concert, order) and order.get(slot) == piece
}

// The number of orders that work, and put this piece in this slot.
pub spec fn cell_count(concert: Concert, piece: Int, slot: Int) -> Int {
  size = concert.pieces.size
  sequences(size, size).count(order => puts(concert, order, piece, slot))
}

pub spec fn is_square(grid: [List<Int>], size: Int) -> Bool {
  grid.size == size and every row in grid { row.size == size }
}

// A count of zero means that no order at all works.
pub proof fn zero_means_none(concert: Concert, order: [Int]) {
  claim if order_count(concert) == 0 { not works(concert, order) }

  if works(concert, order) { is_a_sequence(concert.pieces.size, order) }
}
