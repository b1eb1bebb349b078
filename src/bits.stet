// Treats a bitboard as one long number.

pub spec fn has_cell(bitboard: [u64], cell: Int) -> Bool {
  0 <= cell < 64 * bitboard.size and has_bit(bitboard[cell / 64], cell % 64)
}

// Returns the 64 bits from `start` on. Any that are before the first word or past the last are 0.
pub inline fn window<words>(bitboard: [u64; words], start: Int) -> u64 {
  (word, shift) = (start >> 6, start & 63)
  (low, high) = (bitboard.get(word) else 0, bitboard.get(word + 1) else 0)
  (low >> shift) | ((high <<% 1) <<% (63 - shift))
}

// Moves each of the first `size` bits `turn` places up, and brings the last ones round to the
// start. The other bits have to be 0, and may be anything afterward.
pub inline fn turned<words>(bitboard: [u64; words], size: Size, turn: Size) -> [u64; words] {
  require turn < size <= 64 * words

  var result = bitboard
  for word in 0..words {
    result[word] = if words == 1 {
      (bitboard[word] <<% turn) | ((bitboard[word] >> 1) >> (size - turn - 1))
    } else {
      window(bitboard, 64 * word - turn) | window(bitboard, 64 * word + size - turn)
    }
  }

  result
}

// A rotation takes one instruction fewer than a shift, which would need a copy.
pub inline fn byte_of(bits: u64, byte: Size) -> u8 {
  require byte < 8
  claim result == u8.wrap(bits >> (8 * byte))

  u8.wrap(bits.rotate_right(8 * byte))
}
