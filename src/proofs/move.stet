// Why a move may be dropped once its form in the representative has been seen.

part of move

// Two choices that are the same as a third are the same as each other.
pub proof fn meeting_in_the_middle<colors, words>(
  board: Board,
  a: Choice<colors, words>,
  b: Choice<colors, words>,
  middle: Choice<colors, words>,
) {
  require board.cell_count <= 64 * words
  claim if a.is_same_as(middle, board) and b.is_same_as(middle, board) { a.is_same_as(b, board) }

  prove every from_a: Renaming {
    every from_b: Renaming {
      if a.becomes(board, from_a, middle) and b.becomes(board, from_b, middle) {
        a.is_same_as(b, board)
      }
    }
  } by {
    inverse_turns_back(board, from_b, b.position, middle.position)
    product_turns_twice(board, from_a, from_b.inverse(), a.position, middle.position, b.position)
    there_and_back(from_a, from_b, a.move, b.move, middle.move)
    prove a.becomes(board, from_a.followed_by(from_b.inverse()), b)
  }
}

proof fn there_and_back(from_a: Renaming, from_b: Renaming, a: Move, b: Move, middle: Move) {
  require is_one_to_one(from_b.cells, from_a.cells.size),
    is_one_to_one(from_b.colors, from_a.colors.size)
  require a.becomes(from_a, middle), b.becomes(from_b, middle)
  claim a.becomes(from_a.followed_by(from_b.inverse()), b)

  inverse_undoes(from_b.cells)
}

// Whether these are one color, or twins that stand on the same cells.
pub spec fn are_alike<colors, words>(
  board: Board,
  position: Position<colors, words>,
  a: Int,
  b: Int,
) -> Bool {
  0 <= a < colors
    and 0 <= b < colors
    and position.bits[a] == position.bits[b]
    and (a == b or are_twins(board, a, b))
}

pub proof fn alike_colors_are_one_choice<colors, words>(
  board: Board,
  position: Position<colors, words>,
  move: Move,
  other: Move,
) {
  require other.from == move.from, other.to == move.to
  require other.color == move.color or are_alike(board, position, move.color, other.color)
  claim Choice { position, move }.is_same_as(Choice { position, move: other }, board)

  nothing = Renaming { cells: unmoved(board.cell_count), colors: unmoved(colors) }
  swap = Renaming {
    ..nothing,
    colors: nothing.colors.map(color => swapped(color, move.color, other.color)),
  }

  doing_nothing_is_allowed(board, colors)
  if move.color != other.color {
    twins_are_an_equivalence(board, move.color, other.color, other.color)
  }

  twins_may_be_swapped(board, colors, nothing, swap)
  prove swap.turns(position, position)
  prove Choice { position, move }.becomes(board, swap, Choice { position, move: other })
}

// The form is what the route turns the move into, only with its color's stand-in.
pub spec fn is_form_of(form: Move, move: Move, route: Renaming, stand_ins: [Int]) -> Bool {
  stand_ins.get(sent(route.colors, move.color)) == form.color
    and form.from == sent_if_any(route.cells, move.from)
    and form.to == sent_if_any(route.cells, move.to)
}

pub proof fn form_is_the_same_choice<colors, words>(
  board: Board,
  route: Renaming,
  stand_ins: [Int],
  choice: Choice<colors, words>,
  form: Choice<colors, words>,
) {
  require is_allowed(board, colors, route), route.turns(choice.position, form.position)
  require is_form_of(form.move, choice.move, route, stand_ins), board.cell_count <= 64 * words
  require every color, stand_in in stand_ins { are_alike(board, form.position, color, stand_in) }
  claim choice.is_same_as(form, board)

  color = sent(route.colors, choice.move.color)
  prove are_alike(board, form.position, color, stand_ins[color])
  image = Choice { ..form, move: Move { ..form.move, color } }
  prove choice.becomes(board, route, image)
  twins_are_an_equivalence(board, color, form.move.color, color)
  alike_colors_are_one_choice(board, form.position, form.move, image.move)
  meeting_in_the_middle(board, choice, form, image)
}

pub proof fn having_its_form<colors, words>(
  board: Board,
  moves: [Move],
  choice: Choice<colors, words>,
  form: Choice<colors, words>,
) {
  require board.cell_count <= 64 * words, choice.is_same_as(form, board)
  require has_choice(board, choice.position, moves, form)
  claim has_choice(board, choice.position, moves, choice)

  if moves.find_where(move => Choice { ..choice, move }.is_same_as(form, board)) is some(at) {
    meeting_in_the_middle(board, Choice { ..choice, move: moves[at] }, choice, form)
  }
}

pub proof fn keeping_another<colors, words>(
  board: Board,
  position: Position<colors, words>,
  moves: [Move],
  move: Move,
) {
  claim every choice: Choice<colors, words> {
    if has_choice(board, position, moves, choice)
        or Choice { position, move }.is_same_as(choice, board) {
      has_choice(board, position, moves + [move], choice)
    }
  }
}
