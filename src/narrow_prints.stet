// Finds the finalists among at most 64 shuffles, whose fingerprints all fit in a few registers.

import ./factors { Factored }
import ./keys { key_of, least_of, scrambled }
import ./position { Position }

// `lanes` is a power of two. `table_size` is 256 times that, and 32 more for a cache line of
// padding, which is there for the same reason as a ByteTable's.
pub type NarrowPrints<lanes, table_size> {
  // Each byte of a bitboard has a table, which is indexed by value * lanes + lane.
  tables: List<[u16; table_size]>,
  // Has a bit for each lane that holds a shuffle.
  used_lanes: u64,
  // Has all bits set in the other lanes, so that they can't lower the least.
  unused: [u16; lanes],
}
  claim has_bit(@used_lanes, 0)
  claim every lane, bits in @unused { has_bit(@used_lanes, lane) or bits == u16.max_value() }

// The least fingerprint, and a bit for each lane that has it.
pub data Finalists { least: u16, lanes: u64 }

// Takes as many shuffles as fit, starting with `first`.
pub fn NarrowPrints.new(factored: Factored, first: u8 = 0) -> NarrowPrints<lanes, table_size> {
  require first < factored.factors.size, 1 <= lanes <= 64, table_size >= 256 * lanes

  (cell_count, shuffle_count) = (factored.cell_count, min(factored.factors.size - first, lanes))
  var tables = List.filled(cell_count.ceil_div(8), [u16(0); table_size])
  for cell in 0..8 * tables.size {
    var keys = [u16(0); lanes]
    if cell < cell_count {
      for lane in 0..shuffle_count { keys[lane] = key_of(factored.image(u32(first + lane), cell)) }
    }

    edit table = tables[cell / 8]
    filled = lanes << (cell % 8)
    for at in 0..filled { table[filled + at] = table[at] ^ keys[at % lanes] }
  }

  var unused = [u16(0); lanes]
  for lane in shuffle_count..lanes { unused[lane] = u16.max_value() }
  NarrowPrints { tables, used_lanes: u64.max_value() >> (64 - shuffle_count), unused }
}

// Whether it only uses lanes below this count.
pub fn NarrowPrints.fits(self, count: Int) -> Bool {
  claim if result {
    every lane in 0..64 {
      if has_bit(@used_lanes, lane) { lane < count }
    }
  }

  count >= 64 or count > 0 and @used_lanes >> count == 0
}

pub spec fn NarrowPrints.are_some_used(self, found: u64) -> Bool {
  found != 0 and every lane in 0..64 {
    if has_bit(found, lane) { has_bit(@used_lanes, lane) }
  }
}

// Returns the shuffles whose image of the position has the least fingerprint.
pub inline fn NarrowPrints.finalists<lanes, table_size, colors, words>(
  self,
  position: Position<colors, words>,
) -> Finalists {
  if lanes < 32 { @find_finalists(position) } else { @find_finalists_apart(position) }
}

// Long rows only get the widest vectors in a function that does little else.
simd fn NarrowPrints.find_finalists_apart<lanes, table_size, colors, words>(
  self,
  position: Position<colors, words>,
) -> Finalists {
  claim never panics
  claim @are_some_used(result.lanes)

  @find_finalists(position)
}

inline fn NarrowPrints.find_finalists<lanes, table_size, colors, words>(
  self,
  position: Position<colors, words>,
) -> Finalists {
  claim @are_some_used(result.lanes)

  var prints = @prints(position)
  for lane in 0..lanes { prints[lane] |= @unused[lane] }
  least = least_of(prints)
  var finalists: u64 = 0
  for lane in 0..lanes {
    invariant every other in 0..lane { prints[other] != least or has_bit(finalists, other) }

    finalists |= if prints[lane] == least { u64(1) << lane } else { 0 }
  }

  spec winner = if least == u16.max_value() { 0 } else { prints.find(least) else 0 }
  prove has_bit(finalists, winner) and has_bit(@used_lanes, winner)
  Finalists { least, lanes: finalists & @used_lanes }
}

// Calls visit with each lane that holds a shuffle, and the fingerprint of that shuffle's image.
pub inline fn NarrowPrints.each_print<lanes, table_size, colors, words>(
  self,
  position: Position<colors, words>,
  visit: fn(Size, u16),
) {
  for lane, print in @prints(position) {
    if ((@used_lanes >> lane) & 1) != 0 { visit(lane, print) }
  }
}

inline fn NarrowPrints.prints<lanes, table_size, colors, words>(
  self,
  position: Position<colors, words>,
) -> [u16; lanes] {
  var hashes = [[u16(0); lanes]; colors], prints = [u16(0); lanes]
  @look_up(position, edit hashes)
  for color in 0..colors {
    for lane in 0..lanes { prints[lane] +%= scrambled(hashes[color][lane]) }
  }

  prints
}

// The loops have fixed lengths so that they unroll, and leave early after the last table.
inline fn NarrowPrints.look_up<lanes, table_size, colors, words>(
  self,
  position: Position<colors, words>,
  edit hashes: [[u16; lanes]; colors],
) {
  for word in 0..words {
    starts = [0, 8, 16, 24, 32, 40, 48, 56]
    for place in 0..8 {
      byte = 8 * word + place
      if byte >= @tables.size { return }
      for color in 0..colors {
        // One rotation both finds the byte and multiplies it by `lanes`.
        shift = (64 + starts[place] - lanes.trailing_zeros()) % 64
        start = Int(position.bits[color][word].rotate_right(shift) & u64(255 * lanes))
        var row = [u16(0); lanes]
        for lane in 0..lanes { row[lane] = @tables[byte][start + lane] }
        for lane in 0..lanes { hashes[color][lane] ^= row[lane] }
      }
    }
  }
}
