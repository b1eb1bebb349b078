// Compiles rearrangements of cells into byte lookup tables, and applies them to bitboards.
//
// A table turns one byte of a bitboard into the bits that it sets in the result. A few shuffles get
// tables of their own, which is fastest. Many have to share them, to stay in the cache.

part proofs/shuffles

import ./allowed { Renaming }
import ./bits { has_cell, slid, with_masked, without }
import ./factors { Factored }
import ./own_tables { OwnTables }
import ./permutations {
  composed, inverse_of, inverse_undoes, is_one_to_one, rotation, sent, source,
}
import ./pieces { is_moved }
import ./position { Position }
import ./shared_tables { SharedTables }

// This is about half of a core's second-level cache.
const max_own_bytes = 1 << 20

type Tables<words> = own(OwnTables<words>) | shared(SharedTables<words>)

pub type Shuffles<words> { tables: Tables<words>, pub readonly spare_bits: [u64; words] }

pub spec fn Shuffles.is_for(self, factored: Factored) -> Bool {
  opaque

  factored.is_in_range()
    and factored.is_well_numbered()
    and factored.cell_count <= 64 * words
    and @orders() == factored.base_cells.all()
    and are_spare(@spare_bits, factored.cell_count)
}

spec fn Shuffles.orders(self) -> [List<Int>] {
  match @tables {
    :own(tables) => tables.orders
    :shared(tables) => tables.orders
  }
}

spec fn are_spare(spare_bits: [u64], cell_count: Int) -> Bool {
  every cell in 0..64 * spare_bits.size { has_cell(spare_bits, cell) == (cell >= cell_count) }
}

// Each bit has gone where the order sends it, and the spare bits have stayed.
pub spec fn is_shuffled(moved: [u64], bitboard: [u64], order: [Int]) -> Bool {
  opaque

  every cell in 0..64 * bitboard.size {
    has_cell(moved, sent(order, cell)) == has_cell(bitboard, cell)
  }
}

// Builds tables for the bases. Returns none if they'd take more than max_bytes.
pub fn Shuffles.new(factored: Factored, max_bytes: Int) -> Shuffles<words>? {
  require factored.base_cells.size <= 64 * words
  claim if result is some(shuffles) and factored.is_in_range() and factored.is_well_numbered() {
    shuffles.is_for(factored)
  }

  bases = factored.base_cells
  spare_bits = spare_bits_past<words>(bases.size)
  if OwnTables<words>.new(bases, min(max_bytes, max_own_bytes)) is some(own) {
    return Shuffles { tables: :own(own), spare_bits }
  }

  tables = try SharedTables<words>.new(bases, max_bytes)
  Shuffles { tables: :shared(tables), spare_bits }
}

fn spare_bits_past<words>(cell_count: Size) -> [u64; words] {
  claim are_spare(result, cell_count)

  var spare_bits = [u64(0); words]
  for cell in 0..64 * words {
    invariant every other in 0..64 * words {
      has_cell(spare_bits, other) == (cell_count <= other < cell)
    }

    if cell >= cell_count { spare_bits[cell / 64] |= u64(1) << (cell % 64) }
  }

  spare_bits
}

// Whether a bitboard has none of the board's cells or all of them, so that no shuffle changes it.
pub inline fn Shuffles.is_uniform(self, bitboard: [u64; words]) -> Bool {
  pieces = without(bitboard, @spare_bits)
  pieces == [0; words] or pieces == without([u64.max_value(); words], @spare_bits)
}

// Moves the cells of every color by one of the shuffles. A spare bit stays where it is.
pub inline fn Shuffles.apply<words, colors>(
  self,
  factored: Factored,
  shuffle: u32,
  position: Position<colors, words>,
) -> Position<colors, words> {
  spec order = factored.renaming(shuffle).cells
  spec applies = @is_for(factored) and shuffle < factored.factors.size

  claim if applies {
    every color in 0..colors { is_shuffled(result.bits[color], position.bits[color], order) }
  }

  spec var shifted = position
  var moved = if factored.stride == factored.cell_count {
    @apply_base(shuffle, position)
  } else {
    factors = factored.factors[shuffle]
    after_slide = @slide(position, factored.cell_count, factors.slide)
    spec shifted = after_slide
    @apply_base(factors.base, after_slide)
  }

  spec bare = moved
  for color in 0..colors {
    invariant if applies {
      every other in 0..color { is_shuffled(moved.bits[other], position.bits[other], order) }
    }

    invariant every other in color..colors { moved.bits[other] == bare.bits[other] }

    moved.bits[color] = with_masked(moved.bits[color], position.bits[color], @spare_bits)
    proof if applies {
      factors = factored.factors[shuffle]
      base = factored.base(factors.base).cells
      factors_are_sound(self, factored, shuffle)
      prove is_slid(shifted.bits[color], position.bits[color], base.size, factors.slide)
      prove is_moved(bare.bits[color], shifted.bits[color], base)
      slide_and_base_shuffle(
        position.bits[color],
        shifted.bits[color],
        bare.bits[color],
        moved.bits[color],
        factors.slide,
        base,
      )
    }
  }

  moved
}

inline fn Shuffles.slide<words, colors>(
  self,
  position: Position<colors, words>,
  cell_count: Size,
  slide: Size,
) -> Position<colors, words> {
  spec applies = are_spare(@spare_bits, cell_count)

  claim if applies {
    every color in 0..colors {
      is_slid(result.bits[color], position.bits[color], cell_count, slide)
    }
  }

  var moved = position
  for color in 0..colors {
    invariant if applies {
      every other in 0..color {
        is_slid(moved.bits[other], position.bits[other], cell_count, slide)
      }
    }

    moved.bits[color] = slid(without(position.bits[color], @spare_bits), cell_count, slide)
    prove if applies {
      is_slid(moved.bits[color], position.bits[color], cell_count, slide)
    }
  }

  moved
}

inline fn Shuffles.apply_base<words, colors>(
  self,
  base: u32,
  position: Position<colors, words>,
) -> Position<colors, words> {
  claim every color in 0..colors {
    is_moved(result.bits[color], position.bits[color], @orders().get(base) else [])
  }

  match @tables {
    :own(tables) => tables.apply(base, position)
    :shared(tables) => tables.apply(base, position)
  }
}
