// A set of pieces, with one bit for each.
import ./concert { max_pieces }

pub data PieceSet { bits: u16 = 0 }

pub fn PieceSet.of(bits: Int) -> PieceSet {
  require 0 <= bits < 1 << max_pieces

  PieceSet { bits: u16(bits) }
}

pub fn PieceSet.full() -> PieceSet {
  claim every piece in 0..max_pieces { result.has(piece) }

  PieceSet { bits: u16.max_value() }
}

// Returns the set of those pieces below `count` that pass a test.
pub fn PieceSet.matching(count: Int, is_member: fn(Int) -> Bool) -> PieceSet {
  require 0 <= count <= max_pieces
  claim every piece in 0..max_pieces { result.has(piece) == (piece < count and is_member(piece)) }

  var set = PieceSet {}
  for piece in 0..count {
    if is_member(piece) { set = set.plus(piece) }
  }

  set
}

pub fn PieceSet.size(self) -> Int { @bits.count_ones() }

pub fn PieceSet.has(self, piece: Int) -> Bool {
  require 0 <= piece < max_pieces

  ((@bits >> piece) & 1) == 1
}

pub fn PieceSet.plus(self, piece: Int) -> PieceSet {
  require 0 <= piece < max_pieces
  claim every other in 0..max_pieces { result.has(other) == (@has(other) or other == piece) }
  claim if not @has(piece) { result.size() == @size() + 1 and result.bits > @bits }

  PieceSet { bits: @bits | (u16(1) << piece) }
}

pub fn PieceSet.minus(self, piece: Int) -> PieceSet {
  require 0 <= piece < max_pieces
  claim every other in 0..max_pieces { result.has(other) == (@has(other) and other != piece) }

  PieceSet { bits: @bits & ~(u16(1) << piece) }
}

pub fn PieceSet.intersection(self, other: PieceSet) -> PieceSet {
  claim every piece in 0..max_pieces { result.has(piece) == (@has(piece) and other.has(piece)) }

  PieceSet { bits: @bits & other.bits }
}

pub fn PieceSet.difference(self, other: PieceSet) -> PieceSet {
  claim every piece in 0..max_pieces { result.has(piece) == (@has(piece) and not other.has(piece)) }

  PieceSet { bits: @bits & ~other.bits }
}

expect PieceSet.matching(16, piece => piece % 5 == 0).size() == 4
expect PieceSet {}.plus(15).has(15) and not PieceSet {}.plus(15).minus(15).has(15)
expect PieceSet.of(0b011).intersection(PieceSet.of(0b110)) == PieceSet.of(0b010)
expect PieceSet.of(0b011).difference(PieceSet.of(0b110)) == PieceSet.of(0b001)
