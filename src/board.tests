fn neighbors(board: Board, cell: Int) -> List<Int> {
  board.links.filter(link => link.from == cell).map(link => link.to).sorted()
}

test "a grid stops at its sides" {
  grid = Board.grid(4, 3)
  expect grid.cell_count == 12
  expect neighbors(grid, 0) == [1, 4]
  expect neighbors(grid, 5) == [1, 4, 6, 9]
  expect neighbors(grid, 7) == [3, 6, 11]
}

test "a torus and a ring wrap around" {
  expect neighbors(Board.torus(4, 3), 0) == [1, 3, 4, 8]
  expect neighbors(Board.torus(4, 3), 11) == [3, 7, 8, 10]
  expect neighbors(Board.ring(5), 0) == [1, 4]
  expect neighbors(Board.ring(2), 0) == [1]
  expect Board.ring(1).links.is_empty()
}

test "a shape of any size is a valid board" {
  width = each(0..5)
  height = each(0..5)
  expect validate(Board.grid(width, height), 0) succeeds
  expect validate(Board.torus(width, height), 0) succeeds
}

test "a cell that doesn't exist is refused" {
  cell = each(-1, 3)
  var board = Board.ring(3)
  match each(0..3) {
    0 => board.link_one_way(cell, 0)
    1 => board.link_one_way(0, cell)
    else => board.mark(cell)
  }

  expect validate(board, 2) fails Problem.no_such_cell(cell)
}

test "a color that doesn't exist is refused" {
  color = each(-1, 2)
  var board = Board.ring(3)
  match each(0..4) {
    0 => board.mark(0, owner: color)
    1 => board.link(0, 1, owner: color)
    2 => board.link_one_way(0, 1, owner: color)
    else => board.interchange([0, color])
  }

  expect validate(board, 2) fails Problem.no_such_color(color)
}
