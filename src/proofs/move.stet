// Why a move may be dropped once its form in the representative has been seen.

part of move

// Two choices that are the same as a third are the same as each other.
pub proof fn meeting_in_the_middle<colors, words>(
  board: Board,
  a: Choice<colors, words>,
  b: Choice<colors, words>,
  middle: Choice<colors, words>,
) {
  require board.cell_count <= 64 * words
  claim if a.is_same_as(middle, board) and b.is_same_as(middle, board) { a.is_same_as(b, board) }

  prove every from_a: Renaming {
    every from_b: Renaming {
      if a.becomes(board, from_a, middle) and b.becomes(board, from_b, middle) {
        a.is_same_as(b, board)
      }
    }
  } by {
    inverse_turns_back(board, from_b, b.situation.position, middle.situation.position)
    product_turns_twice(
      board,
      from_a,
      from_b.inverse(),
      a.situation.position,
      middle.situation.position,
      b.situation.position,
    )
    there_and_back(from_a, from_b, a.move, b.move, middle.move)
    mover_there_and_back(from_a.colors, from_b.colors, a.situation.mover, b.situation.mover)
    prove a.becomes(board, from_a.followed_by(from_b.inverse()), b)
  }
}

proof fn there_and_back(from_a: Renaming, from_b: Renaming, a: Move, b: Move, middle: Move) {
  require is_one_to_one(from_b.cells, from_a.cells.size),
    is_one_to_one(from_b.colors, from_a.colors.size)
  require a.amounts_to(from_a, middle), b.amounts_to(from_b, middle)
  claim a.amounts_to(from_a.followed_by(from_b.inverse()), b)

  inverse_undoes(from_b.cells)
}

proof fn mover_there_and_back(from_a: [Int], from_b: [Int], a: Int?, b: Int?) {
  require is_one_to_one(from_b, from_a.size), sent_if_any(from_a, a) == sent_if_any(from_b, b)
  claim sent_if_any(composed(from_a, inverse_of(from_b)), a) == b
}

// Whether these are twins that stand on the same cells.
pub spec fn are_alike<colors, words>(
  board: Board,
  position: Position<colors, words>,
  a: [Int],
  b: [Int],
) -> Bool {
  are_twins(board, colors, a, b)
    and every kind, color in a { position.bits[color] == position.bits[b[kind]] }
}

pub proof fn being_alike_is_transitive<colors, words>(
  board: Board,
  position: Position<colors, words>,
  a: [Int],
  b: [Int],
  c: [Int],
) {
  require are_alike(board, position, a, b), are_alike(board, position, b, c)
  claim are_alike(board, position, a, c)

  twins_are_an_equivalence(board, colors, a, b, c)
  prove every kind, color in a {
    position.bits[color] == position.bits[b[kind]]
      and position.bits[b[kind]] == position.bits[c[kind]]
  }
}

pub proof fn same_move_is_one_choice<colors, words>(board: Board, choice: Choice<colors, words>) {
  claim choice.is_same_as(choice, board)

  nothing = Renaming { cells: unmoved(board.cell_count), colors: unmoved(colors) }
  doing_nothing_is_allowed(board, colors)
  prove choice.becomes(board, nothing, choice)
}

pub proof fn same_choice_is_mutual<colors, words>(
  board: Board,
  a: Choice<colors, words>,
  b: Choice<colors, words>,
) {
  require board.cell_count <= 64 * words, a.is_same_as(b, board)
  claim b.is_same_as(a, board)

  same_move_is_one_choice(board, b)
  meeting_in_the_middle(board, b, a, b)
}

pub proof fn one_step_after_another<colors, words>(
  board: Board,
  a: Choice<colors, words>,
  b: Choice<colors, words>,
  c: Choice<colors, words>,
) {
  require board.cell_count <= 64 * words, a.is_same_as(b, board), b.is_same_as(c, board)
  claim a.is_same_as(c, board)

  same_choice_is_mutual(board, b, c)
  meeting_in_the_middle(board, a, c, b)
}

pub proof fn trading_keeps_the_position<colors, words>(
  board: Board,
  position: Position<colors, words>,
  a: [Int],
  b: [Int],
) {
  require has_valid_sides(board, colors), are_alike(board, position, a, b)
  claim trade(board, colors, a, b).turns(position, position)

  twins_may_trade(board, colors, a, b)
  prove every color in 0..colors { position.bits[traded(color, a, b)] == position.bits[color] }
}

pub proof fn trading_keeps_the_choice<colors, words>(
  board: Board,
  situation: Situation<colors, words>,
  a: [Int],
  b: [Int],
  move: Move,
  image: Move,
) {
  spec position = situation.position

  require has_valid_sides(board, colors), are_alike(board, position, a, b)
  require if situation.mover is some(mover) { traded(mover, a, b) == mover }
  require image.from == move.from, image.to == move.to
  require image.color == traded(move.color, a, b), image.arrival() == traded(move.arrival(), a, b)

  claim Choice { situation, move }.is_same_as(Choice { situation, move: image }, board)

  swap = trade(board, colors, a, b)
  twins_may_trade(board, colors, a, b)
  trading_keeps_the_position(board, position, a, b)
  prove Choice { situation, move }.becomes(board, swap, Choice { situation, move: image })
}

pub proof fn having_its_form<colors, words>(
  board: Board,
  moves: [Move],
  choice: Choice<colors, words>,
  form: Choice<colors, words>,
) {
  require board.cell_count <= 64 * words, choice.is_same_as(form, board)
  require has_choice(board, choice.situation, moves, form)
  claim has_choice(board, choice.situation, moves, choice)

  if moves.find_where(move => Choice { ..choice, move }.is_same_as(form, board)) is some(at) {
    meeting_in_the_middle(board, Choice { ..choice, move: moves[at] }, choice, form)
  }
}

pub proof fn keeping_another<colors, words>(
  board: Board,
  situation: Situation<colors, words>,
  moves: [Move],
  move: Move,
) {
  claim every choice: Choice<colors, words> {
    if has_choice(board, situation, moves, choice)
        or Choice { situation, move }.is_same_as(choice, board) {
      has_choice(board, situation, moves + [move], choice)
    }
  }
}
