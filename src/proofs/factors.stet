// One step of a slide is checked, and so is each base. That makes every shuffle allowed.

part of factors

spec fn can_turn(board: Board, color_count: Size, turn: Int) -> Bool {
  is_allowed(board, color_count, turning(board, color_count, turn))
}

spec fn turning(board: Board, color_count: Size, turn: Int) -> Renaming {
  Renaming { cells: rotation(board.cell_count, turn), colors: unmoved(color_count) }
}

spec fn Factored.has_allowed_bases(self, board: Board) -> Bool {
  @has_whole_bases()
    and every base in 0..@base_cells.count { is_allowed(board, @color_count, @base(base)) }
}

// A shuffle that hasn't been reached yet has base 0.
spec fn Factored.has_allowed_turns(self, board: Board) -> Bool {
  every factors in @factors {
    factors.base < max(@base_cells.count, 1)
      and factors.turn < max(@cell_count, 1)
      and (factors.turn == 0 or can_turn(board, @color_count, factors.turn))
  }
}

proof fn turns_are_allowed(board: Board, color_count: Size, stride: Int, turns: Int) {
  require turns >= 0, stride >= 0, turns * stride <= board.cell_count
  require turns == 0 or can_turn(board, color_count, stride)
  decreases turns
  claim can_turn(board, color_count, turns * stride)

  if turns == 0 {
    // No steps at all change nothing.
    doing_nothing_is_allowed(board, color_count)
  } else {
    turns_are_allowed(board, color_count, stride, turns - 1)
    earlier = turning(board, color_count, (turns - 1) * stride)
    step = turning(board, color_count, stride)
    product_is_allowed(board, color_count, earlier, step)
    prove earlier.followed_by(step) == turning(board, color_count, turns * stride)
  }
}

proof fn shuffle_is_allowed(factored: Factored, board: Board, shuffle: Int) {
  require 0 <= shuffle < factored.factors.size, factored.base_cells.count > 0
  require factored.cell_count == board.cell_count
  require factored.has_allowed_bases(board), factored.has_allowed_turns(board)
  claim is_allowed(board, factored.color_count, factored.renaming(shuffle))

  turn = turning(board, factored.color_count, factored.factors[shuffle].turn)
  base = factored.base(factored.factors[shuffle].base)
  product_is_allowed(board, factored.color_count, turn, base)
}
