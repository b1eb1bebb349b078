// Treats a bitboard as one long number.

pub spec fn has_cell(bitboard: [u64], cell: Int) -> Bool {
  0 <= cell < 64 * bitboard.size and has_bit(bitboard[cell / 64], cell % 64)
}

// Returns the 64 bits from `start` on. Any that are before the first word or past the last are 0.
pub inline fn window<words>(bitboard: [u64; words], start: Int) -> u64 {
  claim every bit in 0..64 { has_bit(result, bit) == has_cell(bitboard, start + bit) }

  (word, shift) = (start >> 6, start & 63)
  (low, high) = (bitboard.get(word) else 0, bitboard.get(word + 1) else 0)
  straddling(low, high, shift)
}

inline fn straddling(low: u64, high: u64, shift: Size) -> u64 {
  require shift < 64
  claim every bit in 0..64 {
    has_bit(result, bit) == (has_bit(low, shift + bit) or has_bit(high, shift + bit - 64))
  }

  (low >> shift) | ((high <<% 1) <<% (63 - shift))
}

// Moves each of the first `size` bits `slide` places up, and brings the last ones round to the
// start. The other bits have to be 0, and may be anything afterward.
pub inline fn slid<words>(bitboard: [u64; words], size: Size, slide: Size) -> [u64; words] {
  require slide < size <= 64 * words
  claim every cell in 0..size {
    has_cell(result, cell) == is_slid_onto(bitboard, size, slide, cell)
  }

  var moved = bitboard
  for word in 0..words { moved[word] = slid_word(bitboard, size, slide, word) }

  moved
}

inline fn slid_word<words>(bitboard: [u64; words], size: Size, slide: Size, word: Size) -> u64 {
  require slide < size <= 64 * words, word < words
  claim every bit in 0..64 {
    has_bit(result, bit) == is_slid_onto(bitboard, size, slide, 64 * word + bit)
  }

  (ahead, wrapped) = if words == 1 {
    (bitboard[word] <<% slide, (bitboard[word] >> 1) >> (size - slide - 1))
  } else {
    (window(bitboard, 64 * word - slide), window(bitboard, 64 * word + size - slide))
  }

  ahead | wrapped
}

pub spec fn is_slid_onto(bitboard: [u64], size: Int, slide: Int, cell: Int) -> Bool {
  has_cell(bitboard, cell - slide) or has_cell(bitboard, cell + size - slide)
}

pub inline fn without<words>(bitboard: [u64; words], mask: [u64; words]) -> [u64; words] {
  claim every cell in 0..64 * words {
    has_cell(result, cell) == (has_cell(bitboard, cell) and not has_cell(mask, cell))
  }

  var kept = bitboard
  for word in 0..words { kept[word] &= ~mask[word] }
  kept
}

// Adds the bits of `other` that are in the mask.
pub inline fn with_masked<words>(
  bitboard: [u64; words],
  other: [u64; words],
  mask: [u64; words],
) -> [u64; words] {
  claim every cell in 0..64 * words {
    has_cell(result, cell)
      == (has_cell(bitboard, cell) or has_cell(other, cell) and has_cell(mask, cell))
  } by {
    bits_of_masked(other[cell / 64], mask[cell / 64])
  }

  var union = bitboard
  for word in 0..words { union[word] |= other[word] & mask[word] }
  union
}

// Returns the cell of a bitboard that has exactly one.
pub inline fn only_cell<words>(bitboard: [u64; words]) -> Size? {
  claim if result is some(cell) { has_cell(bitboard, cell) }

  var count = 0, cell: Size = 0
  for word in 0..words {
    if bitboard[word] == 0 { continue }
    count += bitboard[word].count_ones()
    cell = 64 * word + bitboard[word].trailing_zeros()
  }

  if count == 1 { cell } else { none }
}

// A rotation takes one instruction fewer than a shift, which would need a copy.
pub inline fn byte_of(bits: u64, byte: Size) -> u8 {
  require byte < 8
  claim result == u8.wrap(bits >> (8 * byte))

  u8.wrap(bits.rotate_right(8 * byte))
}

pub proof fn bits_of_masked(bits: u64, mask: u64) {
  claim every bit in 0..64 {
    has_bit(bits & mask, bit) == (has_bit(bits, bit) and has_bit(mask, bit))
  }

  claim every bit in 0..64 {
    has_bit(bits & ~mask, bit) == (has_bit(bits, bit) and not has_bit(mask, bit))
  }
}

pub proof fn same_bits_are_equal(a: [u64], b: [u64]) {
  require a.size == b.size, every cell in 0..64 * a.size { has_cell(a, cell) == has_cell(b, cell) }
  claim a == b

  prove every word in 0..a.size { a[word] == b[word] } by { same_words_are_equal(a[word], b[word]) }
}

proof fn same_words_are_equal(a: u64, b: u64) {
  claim if every bit in 0..64 { has_bit(a, bit) == has_bit(b, bit) } { a == b } by bits
}
