// Why a slide, a base and putting back the spare bits together make a shuffle.

part of shuffles

// This says nothing of the spare bits.
spec fn is_slid(slid: [u64], bitboard: [u64], size: Int, slide: Int) -> Bool {
  opaque

  every cell in 0..size {
    has_cell(slid, rotation(size, slide)[cell]) == has_cell(bitboard, cell)
  }
}

proof fn slide_and_base_shuffle(
  bitboard: [u64],
  slid: [u64],
  bare: [u64],
  moved: [u64],
  slide: Int,
  base: [Int],
) {
  spec order = composed(rotation(base.size, slide), base)

  require is_one_to_one(base, base.size), 0 <= slide <= base.size <= 64 * bitboard.size
  require is_slid(slid, bitboard, base.size, slide),
    is_moved(bare, slid, base),
    bare.size == bitboard.size
  require every cell in 0..64 * bitboard.size {
    has_cell(moved, cell)
      == (has_cell(bare, cell) or has_cell(bitboard, cell) and cell >= base.size)
  }

  claim is_shuffled(moved, bitboard, order)

  prove every cell in 0..64 * bare.size {
    has_cell(bare, cell) == has_cell(slid, source(base, cell))
  }
}

pub proof fn factors_are_sound<words>(shuffles: Shuffles<words>, factored: Factored, shuffle: u32) {
  spec (factors, size) = (factored.factors[shuffle], factored.cell_count)
  spec base = factored.base(factors.base).cells

  require shuffles.is_for(factored), shuffle < factored.factors.size

  claim factors.base < shuffles.orders().size and shuffles.orders()[factors.base] == base
  claim is_one_to_one(base, size) and factors.slide < max(size, 1)
  claim factored.stride <= size <= 64 * words and are_spare(shuffles.spare_bits, size)
  claim factored.stride != size or factors.base == shuffle and factors.slide == 0
}

pub proof fn shuffling_each_color<colors, words>(
  cells: [Int],
  origins: [Int],
  position: Position<colors, words>,
  image: Position<colors, words>,
) {
  require is_one_to_one(origins, colors)
  require every color, origin in origins {
    is_shuffled(image.bits[color], position.bits[origin], cells)
  }

  claim Renaming { cells, colors: inverse_of(origins) }.turns(position, image)

  inverse_undoes(origins)
}
