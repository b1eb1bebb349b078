// Says what one lookup adds to a shuffled bitboard, for the proofs of both kinds of table.
//
// An order says where each cell goes. A lookup reads the byte that starts at some cell, and finds a
// piece of one word of the result.

import ./bits { has_cell }
import ./permutations { source }

// Each bit has come from the cell that's sent there. The spare bits are 0.
pub spec fn is_moved(moved: [u64], bitboard: [u64], order: [Int]) -> Bool {
  every word, built in moved { is_built(built, bitboard, order, word, order.size) }
}

// This word of the result has the cells before `done`, and no others.
pub spec fn is_built(built: u64, bitboard: [u64], order: [Int], word: Int, done: Int) -> Bool {
  opaque

  every bit in 0..64 {
    cell = source(order, 64 * word + bit)
    has_bit(built, bit) == (cell < done and has_cell(bitboard, cell))
  }
}

pub spec fn is_piece(piece: u64, order: [Int], word: Int, start: Int, value: u8) -> Bool {
  opaque

  every bit in 0..64 {
    cell = source(order, 64 * word + bit)
    has_bit(piece, bit) == (cell < byte_end(start) and has_bit(value, cell - start))
  }
}

// A byte stops at the end of its word.
pub spec fn byte_end(start: Int) -> Int { min(start + 8, 64 * (start / 64 + 1)) }

pub spec fn byte_at(bitboard: [u64], start: Int) -> u8 {
  require 0 <= start < 64 * bitboard.size

  u8.wrap(bitboard[start / 64] >> (start % 64))
}

pub proof fn nothing_is_built_yet(bitboard: [u64], order: [Int], word: Int) {
  about is_built(0, bitboard, order, word, 0)
  claim is_built(0, bitboard, order, word, 0)
}

pub proof fn adding_a_piece(
  built: u64,
  piece: u64,
  bitboard: [u64],
  order: [Int],
  word: Int,
  start: Int,
) {
  require 0 <= start < 64 * bitboard.size, is_built(built, bitboard, order, word, start)
  require is_piece(piece, order, word, start, byte_at(bitboard, start))
  claim is_built(built | piece, bitboard, order, word, byte_end(start))
}

// Cells that go to other words, or aren't on the board, can be passed over.
pub proof fn passing_over(
  built: u64,
  bitboard: [u64],
  order: [Int],
  word: Int,
  done: Int,
  next: Int,
) {
  require is_built(built, bitboard, order, word, done), done >= 0, next >= 0
  require every cell in min(done, next)..min(max(done, next), order.size) {
    order[cell] / 64 != word
  }

  require word >= 0
  claim is_built(built, bitboard, order, word, next)
}
