// The guide's advice on the order of turns.

import symmetry { Board, Move, Position, Symmetries }

import ./samples { placed }

// Describes the order of turns as README.md says to. It takes a color of each player.
fn with_turns(board: Board, _order: [Int]) -> Board { copy board }

fn three_in_a_row() -> Board { Board { ..Board.grid(4, 4), interchangeable: [[0, 1, 2]] } }

// Color 0 is to move, and only cell 10 stops color 1 from winning.
fn kept_cells(board: Board, has_spare_bit: Bool) -> List<Int> {
  var position = placed<3>([(0, 4), (0, 7), (1, 2), (1, 6), (2, 1), (2, 5)])
  if has_spare_bit { position.add(0, board.cell_count) }
  moves = [0, 3, 8, 9, 10, 11, 12, 13, 14, 15].map(to => Move { color: 0, to })
  mover: Int? = if has_spare_bit { none } else { 0 }
  Symmetries<3, 1>.new(board).distinct_moves(position, moves, mover).filter_map(move => move.to)
}

test "interchangeable players trade places in any order, if no more is said" {
  expect kept_cells(three_in_a_row(), each(true, false)) == [0, 8, 9, 12, 13]
}

test "with the order of turns, the move that blocks the next player is kept" {
  expect kept_cells(with_turns(three_in_a_row(), [0, 1, 2]), each(true, false))
    == [0, 3, 8, 9, 10, 11, 12, 13, 14, 15]
}

fn form<colors>(
  symmetries: Symmetries<colors, 1>,
  position: Position<colors, 1>,
  mover: Int,
) -> Position<colors, 1> {
  symmetries.reduce_for_mover(position, mover).representative
}

test "with the order of turns, the next player's piece isn't the last player's" {
  symmetries = Symmetries<3, 1>.new(with_turns(three_in_a_row(), [0, 1, 2]))
  expect form(symmetries, placed<3>([(1, 0)]), 0) == form(symmetries, placed<3>([(2, 0)]), 1)
  expect form(symmetries, placed<3>([(1, 0)]), 0) != form(symmetries, placed<3>([(2, 0)]), 0)
}
