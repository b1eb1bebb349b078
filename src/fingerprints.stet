// Picks out the few shuffles that can lead to a position's representative, without applying any.
//
// Each image of a position has a 16-bit fingerprint, and the representative is among those whose
// fingerprint is least. A bitboard's hash is the XOR of its cells' keys, so it can be put together
// from a lookup for each byte. A row of the table has a lane for each shuffle, and one vector
// instruction works on all of them.
//
// This is sound because a fingerprint depends only on the image, and ignores which color is which.
// So symmetric positions have the same fingerprints, in another order. Changing how they're
// computed changes the representatives, which callers may have saved.

import splitmix

import ./position { Position }

// Most boards have at most 8 symmetries, and narrow rows keep their table in the fastest cache.
const narrow_lanes = 8

pub type Fingerprints = narrow(Table<narrow_lanes>) | wide(Table<32>)

type Table<lanes> {
  shuffle_count: Size,
  byte_count: Size,
  // The shuffles are taken in blocks, with one in each lane.
  block_count: u32,
  // Is indexed by (256 * byte + value) * block_count + block.
  rows: List<[u16; lanes]>,
}

// Takes the cells' images under each shuffle.
pub fn Fingerprints.new(cell_count: Size, shuffles: [List<Size>]) -> Fingerprints {
  if shuffles.size <= narrow_lanes { return :narrow(Table.new(cell_count, shuffles)) }
  :wide(Table.new(cell_count, shuffles))
}

pub fn bytes_per_shuffle(cell_count: Size) -> Size { cell_count.ceil_div(8) * 256 * 2 }

// Calls visit, in order, with each shuffle whose image of the position has the least fingerprint.
// There's always at least one, and seldom more unless the position is itself symmetric.
pub inline fn Fingerprints.each_finalist<colors, words>(
  self,
  position: Position<colors, words>,
  visit: fn(Size),
) {
  match self {
    :narrow(table) => table.each_finalist(position, visit)
    :wide(table) => table.each_finalist(position, visit)
  }
}

fn Table.new(cell_count: Size, shuffles: [List<Size>]) -> Table<lanes> {
  byte_count = cell_count.ceil_div(8)
  block_count = shuffles.size.ceil_div(lanes)
  var rows = List.filled(byte_count * 256 * block_count, [u16(0); lanes])
  for cell in 0..8 * byte_count {
    (first, bit) = (cell / 8 * 256, 1 << (cell % 8))
    for block in 0..block_count {
      // The lanes that are left over repeat the last shuffle, so they can't lower the least.
      var keys = [u16(0); lanes]
      if cell < cell_count {
        for lane in 0..lanes {
          keys[lane] = key_of(shuffles[min(block * lanes + lane, shuffles.size - 1)][cell])
        }
      }

      for lower_bits in 0..bit {
        var row = rows[(first + lower_bits) * block_count + block]
        for lane in 0..lanes { row[lane] ^= keys[lane] }
        rows[(first + bit + lower_bits) * block_count + block] = row
      }
    }
  }

  Table { shuffle_count: shuffles.size, byte_count, block_count: u32(block_count), rows }
}

fn key_of(cell: Size) -> u16 { u16.wrap(splitmix.mix(u64(cell) + 1)) }

inline fn Table.each_finalist<lanes, colors, words>(
  self,
  position: Position<colors, words>,
  visit: fn(Size),
) {
  var prints = @block_prints(0, position)
  var least = least_of(prints), first_block = 0, last_block = 0
  for block in 1..@blocks() {
    others = @block_prints(block, position)
    other_least = least_of(others)
    if other_least <= least {
      if other_least < least { (prints, least, first_block) = (others, other_least, block) }
      last_block = block
    }
  }

  for block in first_block..=last_block {
    if block > first_block { prints = @block_prints(block, position) }
    var matches: u32 = 0
    for lane in 0..lanes {
      matches |= if prints[lane] == least { u32(1) << lane } else { 0 }
    }

    while matches != 0 {
      shuffle = block * lanes + matches.trailing_zeros()
      if shuffle >= @shuffle_count { return }
      visit(shuffle)
      matches &= matches - 1
    }
  }
}

// Returns the fingerprint of the position's image under each shuffle of a block.
inline fn Table.block_prints<lanes, colors, words>(
  self,
  block: Size,
  position: Position<colors, words>,
) -> [u16; lanes] {
  var prints = [u16(0); lanes]
  for color in 0..colors {
    var hashes = [u16(0); lanes]
    for word, bits in position.bits[color] {
      // A loop of fixed length unrolls, which is up to twice as fast as one that stops at the end.
      for place in 0..8 {
        byte = 8 * word + place
        if byte >= @byte_count { continue }
        row = @rows[(256 * byte + u8.wrap(bits >> (8 * place))) * @blocks() + block]
        for lane in 0..lanes { hashes[lane] ^= row[lane] }
      }
    }

    // Without this scrambling, two colors that fill the board would cancel out half of the bits.
    for lane in 0..lanes { prints[lane] +%= hashes[lane] *% (hashes[lane] *% 2 +% 1) }
  }

  prints
}

// Is a constant for a narrow table, so that its code has no loop over the blocks.
inline fn Table.blocks(self) -> Int {
  if lanes == narrow_lanes { 1 } else { @block_count }
}

inline fn least_of<lanes>(prints: [u16; lanes]) -> u16 {
  var least = u16.max_value()
  for lane in 0..lanes { least = min(least, prints[lane]) }
  least
}
