fn allows(board: Board, cells: [u32], colors: [u32] = [0, 1, 2]) -> Bool {
  Rules.new(board, 3).allows(Symmetry { cells: copy cells, colors: copy colors })
}

test "a row may be mirrored, but not torn or folded" {
  row = Board.grid(3, 1)
  expect allows(row, [0, 1, 2]) and allows(row, [2, 1, 0])
  expect not allows(row, [1, 0, 2])
  expect not allows(row, [0, 1, 0])
  expect not allows(row, [0, 1]) and not allows(row, [0, 1, 3])
}

test "a one-way ring may be rotated, but not mirrored" {
  var board = Board { cell_count: 3 }
  for cell in 0..3 { board.link_one_way(cell, (cell + 1) % 3) }
  expect allows(board, [1, 2, 0])
  expect not allows(board, [0, 2, 1])
}

test "links and special squares keep their kinds" {
  kind = each(1, 2)
  var linked = Board { cell_count: 3 }, marked = Board.grid(3, 1)
  linked.link(0, 1, 1)
  linked.link(1, 2, kind)
  marked.mark(0, 1)
  marked.mark(2, kind)
  expect allows(linked, [2, 1, 0]) == (kind == 1)
  expect allows(marked, [2, 1, 0]) == (kind == 1)
}

test "only interchangeable colors trade places, and lists that share a color are joined" {
  var board = Board.ring(1)
  board.interchange([0, 1])
  expect allows(board, [0], [1, 0, 2]) and not allows(board, [0], [2, 1, 0])
  board.interchange([1, 2])
  expect allows(board, [0], [2, 1, 0])
}

test "a color takes its squares with it" {
  var board = Board.grid(3, 1)
  board.mark(0, owner: 0)
  board.mark(2, owner: 1)
  board.interchange([0, 1])
  expect allows(board, [2, 1, 0], [1, 0, 2])
  expect not allows(board, [2, 1, 0]) and not allows(board, [0, 1, 2], [1, 0, 2])
}

test "colors are twins if they're interchangeable and own the same squares" {
  var board = Board.ring(2)
  board.interchange([0, 1, 2, 3])
  board.mark(0, owner: 1)
  expect Rules.new(board, 5).previous_twins() == [none, none, 0, 2, none]
}

test "twins own the same links, however those were described" {
  var board = Board.ring(2)
  board.interchange([0, 1, 2, 3, 4])
  for owner in [0, 2] { board.link(0, 1, owner: owner) }
  for owner in [1, 2, 3] { board.link_one_way(0, 1, owner: owner) }
  board.link_one_way(1, 0, owner: 1)
  expect Rules.new(board, 5).previous_twins() == [none, 0, none, none, none]
}
