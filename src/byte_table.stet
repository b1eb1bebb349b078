// Says which bits of a word each value of a byte sets.
pub type ByteTable = [u64; 256]

// Takes what each of the byte's eight bits sets.
pub fn table_of(masks: [u64; 8]) -> ByteTable {
  var table = [u64(0); 256]
  for bit, mask in masks {
    for lower_bits in 0..1 << bit { table[(1 << bit) + lower_bits] = table[lower_bits] | mask }
  }

  table
}
