import random { Rng }

fn has<words>(bitboard: [u64; words], bit: Int) -> Bool {
  0 <= bit < 64 * words and ((bitboard[bit / 64] >> (bit % 64)) & 1) == 1
}

test "a window has the bits from its start on, and zeros outside the bitboard" (bits: [u64; 2]) {
  for start in -70..140 {
    for bit in 0..64 {
      expect has([window(bits, start)], bit) == has(bits, start + bit)
    }
  }
}

fn check_slide<words>(edit rng: Rng) {
  size = if rng.chance(0.3) { 64 * words } else { 1 + rng.below(64 * words) }
  slide = if rng.chance(0.2) { 0 } else { rng.below(size) }
  var bitboard = [u64(0); words]
  for bit in 0..size { bitboard[bit / 64] |= u64(rng.below(2)) << (bit % 64) }
  moved = slid(bitboard, size, slide)
  for bit in 0..size {
    expect has(moved, (bit + slide) % size) == has(bitboard, bit)
  }
}

test "a slide moves each bit along, and brings the last ones round" (seed: u64) {
  var rng = random.new(seed)
  check_slide<1>(edit rng)
  check_slide<3>(edit rng)
}
