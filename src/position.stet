// Which colors stand on which cells.

import ./bits { bits_of_masked, has_cell, same_bits_are_equal }

// A bitboard for each color. Cell n is bit n % 64 of word n / 64. Any bits past the board's last
// cell are spare: they stay where they are, and go with their color.
pub data Position<colors, words> { bits: [[u64; words]; colors] = [[0; words]; colors] }

// This is `has`, for claims. It's false for a color or a cell that doesn't exist.
pub spec fn Position.holds(self, color: Int, cell: Int) -> Bool {
  0 <= color < colors and has_cell(@bits[color], cell)
}

pub fn Position.has(self, color: Int, cell: Int) -> Bool {
  require 0 <= color < colors, 0 <= cell < 64 * words
  claim result == @holds(color, cell)

  (@bits[color][cell / 64] & bit_of(cell)) != 0
}

pub fn Position.add(edit self, color: Int, cell: Int) {
  require 0 <= color < colors, 0 <= cell < 64 * words
  claim @is_after_setting(old self, color, cell, true)

  @bits[color][cell / 64] |= bit_of(cell)
}

pub fn Position.remove(edit self, color: Int, cell: Int) {
  require 0 <= color < colors, 0 <= cell < 64 * words
  claim @is_after_setting(old self, color, cell, false)

  proof bits_of_masked(@bits[color][cell / 64], bit_of(cell))
  @bits[color][cell / 64] &= ~bit_of(cell)
}

fn bit_of(cell: Size) -> u64 {
  claim every bit in 0..64 { has_bit(result, bit) == (bit == cell % 64) }

  u64(1) << (cell % 64)
}

pub spec fn Position.is_after_setting(
  self,
  before: Position<colors, words>,
  color: Int,
  cell: Int,
  is_held: Bool,
) -> Bool {
  every other in 0..colors {
    every place in 0..64 * words {
      @holds(other, place)
        == if other == color and place == cell { is_held } else { before.holds(other, place) }
    }
  }
}

pub proof fn same_cells_are_equal<colors, words>(
  a: Position<colors, words>,
  b: Position<colors, words>,
) {
  require every color in 0..colors {
    every cell in 0..64 * words { a.holds(color, cell) == b.holds(color, cell) }
  }

  claim a == b

  prove every color in 0..colors { a.bits[color] == b.bits[color] } by {
    same_bits_are_equal(a.bits[color], b.bits[color])
  }
}
