// The last cache line is padding. Without it, the same entry of every table would compete for the
// same few places in the cache, and most lookups are for the same few entries.
const padded_size = 256 + 8

pub const bytes_per_table = 8 * padded_size

// Says which bits of a word each value of a byte sets.
pub type ByteTable = [u64; padded_size]

// Takes what each of the byte's eight bits sets.
pub fn table_of(masks: [u64; 8]) -> ByteTable {
  var table = [u64(0); padded_size]
  for bit, mask in masks {
    for lower_bits in 0..1 << bit { table[(1 << bit) + lower_bits] = table[lower_bits] | mask }
  }

  table
}
