// Compiles rearrangements of cells into byte lookup tables, and applies them to bitboards.
//
// A table turns one byte of a bitboard into the bits that it sets in the result. A few shuffles get
// tables of their own, which is fastest. Many have to share them, to stay in the cache.

import ./bits { turned }
import ./factors { Factored }
import ./own_tables { OwnTables }
import ./position { Position }
import ./shared_tables { SharedTables }

// This is about half of a core's second-level cache.
const max_own_bytes = 1 << 20

type Tables<words> = own(OwnTables<words>) | shared(SharedTables<words>)

pub type Shuffles<words> { tables: Tables<words>, spare_bits: [u64; words] }

// Builds tables for the bases. Returns none if they'd take more than max_bytes.
pub fn Shuffles.new(factored: Factored, max_bytes: Int) -> Shuffles<words>? {
  require factored.cell_count <= 64 * words

  (cell_count, images) = (factored.cell_count, factored.base_images[..])
  var spare_bits = [u64.max_value(); words]
  for cell in 0..cell_count { spare_bits[cell / 64] ^= u64(1) << (cell % 64) }
  if OwnTables<words>.new(factored.base_count, cell_count, images, min(max_bytes, max_own_bytes))
      is some(own) {
    return Shuffles { tables: :own(own), spare_bits }
  }

  tables = try SharedTables<words>.new(factored.base_count, cell_count, images, max_bytes)
  Shuffles { tables: :shared(tables), spare_bits }
}

// Moves the cells of every color by one of the shuffles. A spare bit stays where it is.
pub inline fn Shuffles.apply<words, colors>(
  self,
  factored: Factored,
  shuffle: u32,
  position: Position<colors, words>,
) -> Position<colors, words> {
  var moved = if factored.stride == factored.cell_count {
    @apply_base(shuffle, position)
  } else {
    factors = factored.factors[shuffle]
    @apply_base(factors.base, @turn(position, factored.cell_count, factors.turn))
  }

  for color in 0..colors {
    for word in 0..words {
      moved.bits[color][word] |= position.bits[color][word] & @spare_bits[word]
    }
  }

  moved
}

inline fn Shuffles.turn<words, colors>(
  self,
  position: Position<colors, words>,
  cell_count: Size,
  turn: Size,
) -> Position<colors, words> {
  var moved = position
  for color in 0..colors {
    for word in 0..words { moved.bits[color][word] &= ~@spare_bits[word] }
    moved.bits[color] = turned(moved.bits[color], cell_count, turn)
  }

  moved
}

inline fn Shuffles.apply_base<words, colors>(
  self,
  base: u32,
  position: Position<colors, words>,
) -> Position<colors, words> {
  match @tables {
    :own(tables) => tables.apply(base, position)
    :shared(tables) => tables.apply(base, position)
  }
}
