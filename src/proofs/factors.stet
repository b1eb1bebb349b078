// One step of a slide is checked, and so is each base. That makes every shuffle allowed.

part of factors

spec fn can_slide(board: Board, color_count: Size, slide: Int) -> Bool {
  is_allowed(board, color_count, sliding(board, color_count, slide))
}

spec fn sliding(board: Board, color_count: Size, slide: Int) -> Renaming {
  Renaming { cells: rotation(board.cell_count, slide), colors: unmoved(color_count) }
}

spec fn Factored.has_allowed_bases(self, board: Board) -> Bool {
  @has_whole_bases()
    and every base in 0..@base_cells.count { is_allowed(board, @color_count, @base(base)) }
}

// A shuffle that hasn't been reached yet has base 0.
spec fn Factored.has_allowed_slides(self, board: Board) -> Bool {
  every factors in @factors {
    factors.base < max(@base_cells.count, 1)
      and factors.slide < max(@cell_count, 1)
      and (factors.slide == 0 or can_slide(board, @color_count, factors.slide))
  }
}

proof fn slides_are_allowed(board: Board, color_count: Size, stride: Int, steps: Int) {
  require steps >= 0, stride >= 0, steps * stride <= board.cell_count
  require steps == 0 or can_slide(board, color_count, stride)
  decreases steps
  claim can_slide(board, color_count, steps * stride)

  if steps == 0 {
    // No steps at all change nothing.
    doing_nothing_is_allowed(board, color_count)
  } else {
    slides_are_allowed(board, color_count, stride, steps - 1)
    earlier = sliding(board, color_count, (steps - 1) * stride)
    step = sliding(board, color_count, stride)
    product_is_allowed(board, color_count, earlier, step)
    prove earlier.followed_by(step) == sliding(board, color_count, steps * stride)
  }
}

proof fn shuffle_is_allowed(factored: Factored, board: Board, shuffle: Int) {
  require 0 <= shuffle < factored.factors.size, factored.base_cells.count > 0
  require factored.cell_count == board.cell_count
  require factored.has_allowed_bases(board), factored.has_allowed_slides(board)
  claim is_allowed(board, factored.color_count, factored.renaming(shuffle))

  slide = sliding(board, factored.color_count, factored.factors[shuffle].slide)
  base = factored.base(factored.factors[shuffle].base)
  product_is_allowed(board, factored.color_count, slide, base)
}
