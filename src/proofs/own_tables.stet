// What a shuffle's own tables hold, and why looking up each byte then moves a bitboard.

part of own_tables

spec fn moves_byte(table: ByteTable, masks: [u64; max_words], order: [Int], byte: Int) -> Bool {
  opaque

  claim if result and order.size <= 64 { moves_byte_in_one_word(table, order, byte) }

  (order.size > 64 or moves_byte_in_one_word(table, order, byte)) and every value: u8 {
    every word, mask in masks { is_piece(table[value] & mask, order, word, 8 * byte, value) }
  }
}

spec fn moves_byte_in_one_word(table: ByteTable, order: [Int], byte: Int) -> Bool {
  every value: u8 { is_piece(table[value], order, 0, 8 * byte, value) }
}

spec fn are_for_order(
  tables: [ByteTable],
  masks: [[u64; max_words]],
  first: Int,
  byte_count: Int,
  order: [Int],
) -> Bool {
  0 <= first
    and first + byte_count <= min(tables.size, masks.size)
    and every at in first..first + byte_count {
      moves_byte(tables[at], masks[at], order, at - first)
    }
}

spec fn are_for_orders(
  tables: [ByteTable],
  masks: [[u64; max_words]],
  byte_count: Int,
  orders: [List<Int>],
) -> Bool {
  every shuffle, order in orders {
    are_for_order(tables, masks, shuffle * byte_count, byte_count, order)
  }
}

spec fn move_whole_words(
  tables: [ByteTable],
  masks: [[u64; max_words]],
  order: [Int],
  words: Int,
) -> Bool {
  order.size <= 8 * tables.size <= 64 * words
    and tables.size % 8 == 0
    and are_for_order(tables, masks, 0, tables.size, order)
}

spec fn is_laid_over(bits: [u64; 8], masks: [u64; max_words], targets: [u32]) -> Bool {
  targets.all_distinct(target => target % 64)
    and (every at, bit in bits {
      bit == if at < targets.size { u64(1) << (targets[at] % 64) } else { 0 }
    })
    and every word, mask in masks {
      every bit in 0..64 {
        has_bit(mask, bit) == any target in targets { target == 64 * word + bit }
      }
    }
}

spec fn are_built(built: [u64], bitboard: [u64], order: [Int], done: Int) -> Bool {
  every word, bits in built { is_built(bits, bitboard, order, word, done) }
}

proof fn table_moves_its_byte(
  table: ByteTable,
  bits: [u64; 8],
  masks: [u64; max_words],
  targets: [u32],
  order: [Int],
  byte: Int,
) {
  require is_table_of(table, bits), is_byte_of(bits, masks, targets, order, byte)
  claim moves_byte(table, masks, order, byte)

  prove every value: u8 {
    every word in 0..max_words {
      is_piece(table[value] & masks[word], order, word, 8 * byte, value)
    }
  } by {
    union_is_a_piece(bits, masks, targets, order, byte, value, word)
  }

  prove every value: u8 {
    order.size > 64 or is_piece(table[value], order, 0, 8 * byte, value)
  } by {
    union_is_a_piece(bits, masks, targets, order, byte, value, 0)
  }
}

spec fn is_byte_of(
  bits: [u64; 8],
  masks: [u64; max_words],
  targets: [u32],
  order: [Int],
  byte: Int,
) -> Bool {
  is_laid_over(bits, masks, targets)
    and is_one_to_one(order, order.size)
    and byte >= 0
    and targets.size == max(0, min(8, order.size - 8 * byte))
    and every at, target in targets { target == order[8 * byte + at] }
}

proof fn union_is_a_piece(
  bits: [u64; 8],
  masks: [u64; max_words],
  targets: [u32],
  order: [Int],
  byte: Int,
  value: u8,
  word: Int,
) {
  require is_byte_of(bits, masks, targets, order, byte), 0 <= word < max_words
  claim is_piece(union_of(bits, value) & masks[word], order, word, 8 * byte, value)
  claim if order.size <= 64 and word == 0 {
    is_piece(union_of(bits, value), order, word, 8 * byte, value)
  }

  union = union_of(bits, value)
  prove every bit in 0..64 {
    cell = source(order, 64 * word + bit)
    is_set = cell < byte_end(8 * byte) and has_bit(value, cell - 8 * byte)
    has_bit(union & masks[word], bit) == is_set
      and (order.size > 64 or word > 0 or has_bit(union, bit) == is_set)
  } by {
    union_has_its_bit(bits, masks, targets, order, byte, value, word, bit)
  }
}

proof fn union_has_its_bit(
  bits: [u64; 8],
  masks: [u64; max_words],
  targets: [u32],
  order: [Int],
  byte: Int,
  value: u8,
  word: Int,
  bit: Int,
) {
  spec union = union_of(bits, value)
  spec at = source(order, 64 * word + bit) - 8 * byte

  require is_byte_of(bits, masks, targets, order, byte), 0 <= word < max_words, 0 <= bit < 64

  claim has_bit(union & masks[word], bit) == (at < 8 and has_bit(value, at))
  claim if order.size <= 64 and word == 0 { has_bit(union, bit) == (at < 8 and has_bit(value, at)) }

  bits_of_union(bits, value, bit)
  prove has_bit(union & masks[word], bit) == (has_bit(union, bit) and has_bit(masks[word], bit))
  prove every n in 0..8 {
    has_bit(bits[n], bit) == (n < targets.size and targets[n] % 64 == bit)
  }

  prove every n in 0..targets.size { (targets[n] == 64 * word + bit) == (n == at) }
  prove has_bit(masks[word], bit) == (0 <= at < 8)
}

proof fn adding_an_order(
  earlier_tables: [ByteTable],
  earlier_masks: [[u64; max_words]],
  tables: [ByteTable],
  masks: [[u64; max_words]],
  byte_count: Int,
  orders: [List<Int>],
  shuffle: Int,
) {
  require 0 <= shuffle < orders.size
  require earlier_tables.is_prefix_of(tables), earlier_masks.is_prefix_of(masks)
  require are_for_orders(earlier_tables, earlier_masks, byte_count, orders[..shuffle])
  require are_for_order(tables, masks, shuffle * byte_count, byte_count, orders[shuffle])
  claim are_for_orders(tables, masks, byte_count, orders[..shuffle + 1])
}

proof fn adding_a_byte(
  before: [u64],
  after: [u64],
  table: ByteTable,
  masks: [u64; max_words],
  bitboard: [u64],
  order: [Int],
  byte: Int,
) {
  require 0 <= byte < 8 * bitboard.size, before.size == after.size, after.size <= max_words
  require moves_byte(table, masks, order, byte), are_built(before, bitboard, order, 8 * byte)
  require every word, bits in after {
    bits == (before[word] | (table[byte_at(bitboard, 8 * byte)] & masks[word]))
  }

  claim are_built(after, bitboard, order, 8 * byte + 8)

  prove every word in 0..after.size {
    is_built(after[word], bitboard, order, word, 8 * byte + 8)
  } by {
    piece = table[byte_at(bitboard, 8 * byte)] & masks[word]
    adding_a_piece(before[word], piece, bitboard, order, word, 8 * byte)
  }
}

proof fn all_bytes_are_added(built: [u64], moved: [u64], bitboard: [u64], order: [Int], done: Int) {
  require are_built(built, bitboard, order, done), done >= order.size, moved.size <= built.size
  require every word, bits in moved { bits == built[word] }
  claim is_moved(moved, bitboard, order)
}
