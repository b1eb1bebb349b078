import symmetry { Board, Problem, Symmetries }

fn square(sides: [List<Int>]) -> Board {
  var board = Board.grid(3, 3)
  for side in sides { board.add_side(side) }
  board
}

fn refusal(board: Board) -> Problem? {
  _ = Symmetries<4, 1>.new(board) catch problem { return problem }
  none
}

test "faulty sides are refused, each with its reason" {
  expect refusal(square([[0, 1], [2, 3]])) is none
  expect refusal(square([[0, 1], [2]])) == Problem.uneven_sides(2, 1)
  expect refusal(square([[0, 1], [1, 2]])) == Problem.color_twice_in_sides(1)
  expect refusal(square([[0, 1], [0, 1]])) == Problem.color_twice_in_sides(0)
  expect refusal(square([[3, 3]])) == Problem.color_twice_in_sides(3)
  expect refusal(square([[], []])) == Problem.empty_side(0)
  expect refusal(square([[0, 1], []])) == Problem.empty_side(1)
  expect refusal(square([[0, 1], [2, 4]])) == Problem.no_such_color(4)
  expect refusal(square([[-1]])) == Problem.no_such_color(-1)
  expect refusal(Board { ..square([[0, 1], [2, 3]]), interchangeable: [[0, 2]] })
    == Problem.interchangeable_side_color(0)
  expect refusal(Board { ..square([[0, 1]]), interchangeable: [[2, 3], [1]] })
    == Problem.interchangeable_side_color(1)
}
