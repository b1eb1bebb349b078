// The last cache line is padding. Without it, the same entry of every table would compete for the
// same few places in the cache, and most lookups are for the same few entries.
const padded_size = 256 + 8

pub const bytes_per_table = 8 * padded_size

// Says which bits of a word each value of a byte sets.
pub type ByteTable = [u64; padded_size]

pub spec fn is_table_of(table: ByteTable, masks: [u64; 8]) -> Bool {
  opaque

  every value in 0..256 { table[value] == union_of(masks, u8(value)) }
}

// Puts together the masks that a value has bits for.
pub spec fn union_of(masks: [u64; 8], value: u8) -> u64 {
  opaque

  var union: u64 = 0
  for bit in 0..8 {
    if has_bit(value, bit) { union |= masks[bit] }
  }

  union
}

// Takes what each of the byte's eight bits sets.
pub fn table_of(masks: [u64; 8]) -> ByteTable {
  claim is_table_of(result, masks)

  var table = [u64(0); padded_size]
  for bit, mask in masks {
    invariant every value in 0..1 << bit { table[value] == union_of(masks, u8.wrap(value)) }

    filled = 1 << bit
    for lower_bits in 0..filled {
      invariant every value in 0..filled + lower_bits {
        table[value] == union_of(masks, u8.wrap(value))
      }

      proof top_bit_adds_its_mask(masks, bit, lower_bits)
      table[filled + lower_bits] = table[lower_bits] | mask
    }
  }

  table
}

proof fn top_bit_adds_its_mask(masks: [u64; 8], bit: Int, lower_bits: Int) {
  require 0 <= bit < 8, 0 <= lower_bits < 1 << bit
  claim union_of(masks, u8.wrap((1 << bit) + lower_bits))
    == (union_of(masks, u8.wrap(lower_bits)) | masks[bit])

  (lower, top) = (u8.wrap(lower_bits), u8(1) <<% bit)
  prove u8.wrap((1 << bit) + lower_bits) == (lower | top)
  prove union_of(masks, top) == masks[bit]
  unions_add_up(masks, lower, top)
}

proof fn unions_add_up(masks: [u64; 8], a: u8, b: u8) {
  claim union_of(masks, a | b) == (union_of(masks, a) | union_of(masks, b)) by bits
}

pub proof fn bits_of_union(masks: [u64; 8], value: u8, place: Int) {
  require 0 <= place < 64
  claim has_bit(union_of(masks, value), place)
    == any bit in 0..8 { has_bit(value, bit) and has_bit(masks[bit], place) }
}
