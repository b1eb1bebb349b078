import symmetry { Board, Problem, Symmetries }

import ./checks { count_forms }
import ./samples { placed }

test "a board may be flipped if the owners of its opposed steps trade places" {
  var board = samples.opposed_steps(3, 0, 1)
  expect Symmetries<2, 1>.new(board).transforms().size == 2

  board.interchange([0, 1])
  symmetries = Symmetries<2, 1>.new(board)
  expect symmetries.transforms().size == 4
  expect count_forms<2>(board) == 5130

  pieces = [0, 1].flat_map(color => List.filled_by(9, cell => (color, Int(cell))))
  corner = symmetries.representative(placed([(0, 0)]))
  expect pieces.filter(piece => symmetries.representative(placed([piece])) == corner)
    == [(0, 0), (0, 2), (1, 6), (1, 8)]
}

test "two one-way links only oppose each other if they have the same owner" {
  (first, second) = (each(none, some(0), some(1)), each(none, some(0), some(1)))
  var board = Board { cell_count: 2 }
  board.link_one_way(0, 1, owner: first)
  board.link_one_way(1, 0, owner: second)
  expect Symmetries<2, 1>.new(board).transforms().size == if first == second { 2 } else { 1 }
}

test "a link with an owner doesn't repeat one without" {
  var board = Board.grid(3, 1)
  board.link(0, 1, owner: 0)
  expect Symmetries<2, 1>.new(board).transforms().size == 1
}

test "a link's owner has to exist" {
  var board = Board.grid(3, 3)
  board.link(0, 1, owner: 4)
  expect Symmetries<4, 1>.new(board) fails Problem.no_such_color(4)
}
