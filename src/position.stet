// Which colors stand on which cells.

// A bitboard for each color. Cell n is bit n % 64 of word n / 64. Any bits past the board's last
// cell are spare: they stay where they are, and go with their color.
pub data Position<colors, words> { bits: [[u64; words]; colors] = [[0; words]; colors] }

pub fn Position.has(self, color: Int, cell: Int) -> Bool {
  require 0 <= color < colors, 0 <= cell < 64 * words

  (@bits[color][cell / 64] & bit_of(cell)) != 0
}

pub fn Position.add(edit self, color: Int, cell: Int) {
  require 0 <= color < colors, 0 <= cell < 64 * words

  @bits[color][cell / 64] |= bit_of(cell)
}

pub fn Position.remove(edit self, color: Int, cell: Int) {
  require 0 <= color < colors, 0 <= cell < 64 * words

  @bits[color][cell / 64] &= ~bit_of(cell)
}

fn bit_of(cell: Size) -> u64 { u64(1) << (cell % 64) }
