// Finds the finalists among any number of shuffles.

import ./factors { Factored }
import ./keys { key_of, least_of, scrambled }
import ./position { Position }

pub type WidePrints<lanes> {
  shuffle_count: Size,
  byte_count: Size,
  // The shuffles are taken in blocks, with one in each lane.
  block_count: u32,
  // Is indexed by (256 * byte + value) * block_count + block.
  rows: List<[u16; lanes]>,
}

pub fn WidePrints.new(factored: Factored) -> WidePrints<lanes> {
  (cell_count, shuffle_count) = (factored.cell_count, factored.factors.size)
  byte_count = cell_count.ceil_div(8)
  block_count = shuffle_count.ceil_div(lanes)
  var rows = List.filled(byte_count * 256 * block_count, [u16(0); lanes])
  for cell in 0..8 * byte_count {
    (first, bit) = (cell / 8 * 256, 1 << (cell % 8))
    for block in 0..block_count {
      // The lanes that are left over repeat the last shuffle, so they can't lower the least.
      var keys = [u16(0); lanes]
      if cell < cell_count {
        for lane in 0..lanes {
          keys[lane] =
            key_of(factored.image(u32(min(block * lanes + lane, shuffle_count - 1)), cell))
        }
      }

      for lower_bits in 0..bit {
        var row = rows[(first + lower_bits) * block_count + block]
        for lane in 0..lanes { row[lane] ^= keys[lane] }
        rows[(first + bit + lower_bits) * block_count + block] = row
      }
    }
  }

  WidePrints { shuffle_count, byte_count, block_count: u32(block_count), rows }
}

pub inline fn WidePrints.each_finalist<lanes, colors, words>(
  self,
  position: Position<colors, words>,
  visit: fn(Size),
) {
  var prints = @block_prints(0, position)
  var least = least_of(prints), first_block = 0, last_block = 0
  for block in 1..@block_count {
    others = @block_prints(block, position)
    other_least = least_of(others)
    if other_least <= least {
      if other_least < least { (prints, least, first_block) = (others, other_least, block) }
      last_block = block
    }
  }

  for block in first_block..=last_block {
    if block > first_block { prints = @block_prints(block, position) }
    var matches: u32 = 0
    for lane in 0..lanes {
      matches |= if prints[lane] == least { u32(1) << lane } else { 0 }
    }

    while matches != 0 {
      shuffle = block * lanes + matches.trailing_zeros()
      if shuffle >= @shuffle_count { return }
      visit(shuffle)
      matches &= matches - 1
    }
  }
}

// Returns the fingerprint of the position's image under each shuffle of a block.
inline fn WidePrints.block_prints<lanes, colors, words>(
  self,
  block: Size,
  position: Position<colors, words>,
) -> [u16; lanes] {
  var prints = [u16(0); lanes]
  for color in 0..colors {
    var hashes = [u16(0); lanes]
    for word, bits in position.bits[color] {
      // A loop of fixed length unrolls, which is up to twice as fast as one that stops at the end.
      for place in 0..8 {
        byte = 8 * word + place
        if byte >= @byte_count { continue }
        row = @rows[(256 * byte + u8.wrap(bits >> (8 * place))) * @block_count + block]
        for lane in 0..lanes { hashes[lane] ^= row[lane] }
      }
    }

    for lane in 0..lanes { prints[lane] +%= scrambled(hashes[lane]) }
  }

  prints
}
