// Defines a fingerprint. Callers save the representatives that these lead to, so they can't change.

import splitmix

// A bitboard's hash is the XOR of its cells' keys.
pub fn key_of(cell: Size) -> u16 { u16.wrap(splitmix.mix(u64(cell) + 1)) }

// A fingerprint is the sum of this over the colors' hashes. Without the scrambling, two colors that
// fill the board would cancel out half of the bits.
pub inline fn scrambled(hash: u16) -> u16 { hash *% (hash +% hash +% 1) }

pub inline fn least_of<lanes>(prints: [u16; lanes]) -> u16 {
  claim result == u16.max_value() or prints.has(result)
  claim every print in prints { result <= print }

  var least = u16.max_value()
  for lane in 0..lanes { least = min(least, prints[lane]) }
  least
}
