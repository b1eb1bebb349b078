// The advice and the promises in README.md.

import symmetry { Board, Move, Position, Symmetries }

import ./samples

test "gravity keeps a Connect Four board upright" {
  var board = Board.grid(7, 6)
  kind = each(0, 1)  // The grid's own links are of kind 0, which is also the default.
  for cell in 0..35 { board.link_one_way(cell, cell + 7, kind) }
  expect Symmetries<2, 1>.new(board).transforms().size == 2
}

test "players who race in opposite directions keep a track from being mirrored" {
  var board = Board.grid(5, 1)
  for cell in 0..4 {
    board.link_one_way(cell, cell + 1, 1)
    board.link_one_way(cell + 1, cell, 2)
  }

  expect Symmetries<2, 1>.new(board).transforms().size == 1
}

test "diagonals keep the rows of a small torus straight" {
  var board = Board.torus(4, 4)
  for link in samples.stepped_torus(4, [(1, 1), (3, 1)]).links { board.link(link.from, link.to, 1) }
  symmetries = Symmetries<1, 1>.new(board)
  expect symmetries.transforms().size == 128
  for transform in symmetries.transforms() {
    row = symmetries.apply(transform, Position { bits: [[0xf]] }).bits[0][0]
    expect (row >> row.trailing_zeros()) is 0xf | 0x1111
  }
}

test "a spare bit keeps the turn with its player" {
  var board = Board.grid(3, 3)
  board.interchange([0, 1])
  symmetries = Symmetries<2, 1>.new(board)
  turn: u64 = 1 << 9
  own_corner = symmetries.representative(Position { bits: [[1 | turn], [0]] })
  expect own_corner == symmetries.representative(Position { bits: [[0], [4 | turn]] })
  expect own_corner != symmetries.representative(Position { bits: [[1], [turn]] })
}

test "a man in checkers is crowned in either form of its position" {
  checkers = Symmetries<4, 1>.new(samples.checkers())
  reduced = checkers.reduce(samples.placed([(0, 24), (3, 5), (0, 32)]))
  other = checkers.reduce(samples.placed([(2, 7), (1, 26), (2, 32)]))
  crowning = Move { color: 0, from: 24, to: 28, promotion: 1 }
  stored = checkers.apply_to_move(reduced.transform, crowning)
  expect other.representative == reduced.representative
  expect checkers.restore_move(reduced.transform, stored) == crowning
  expect checkers.restore_move(other.transform, stored)
    == Move { color: 2, from: 7, to: 3, promotion: 3 }
}

test "copies of the cells keep kings apart from men" {
  var board = samples.beside(Board.grid(3, 3), Board.grid(3, 3))
  for cell in 0..9 { board.link_one_way(cell, cell + 9) }
  symmetries = Symmetries<1, 1>.new(board)
  expect symmetries.transforms().size == 8
  king = symmetries.representative(Position { bits: [[1 << 9]] })
  expect king == symmetries.representative(Position { bits: [[1 << 17]] })
  expect king != symmetries.representative(Position { bits: [[1]] })
}

test "links of their own kind keep the copies of a one-way track apart from its cells" {
  var board = Board { cell_count: 9 }
  for cell in [0, 1, 3, 4, 6, 7] { board.link_one_way(cell, cell + 1) }
  for cell in 0..6 { board.link_one_way(cell, cell + 3, 1) }
  expect Symmetries<1, 1>.new(board).transforms().size == 1
}

test "marks keep the holes in the corners of a peg solitaire board in place" {
  holes = [0, 1, 5, 6].flat_map(y => [0, 1, 5, 6].map(x => 7 * y + x))
  var board = Board.grid(7, 7)
  board.links.retain(link => not holes.has(link.from) and not holes.has(link.to))
  expect Symmetries<1, 1>.new(board) fails :tables_too_large(_)
  for hole in holes { board.mark(hole, hole) }
  expect Symmetries<1, 1>.new(board).transforms().size == 8
}

// If this fails, the tables that callers have saved no longer match.
test "representatives stay the same from one version to the next" {
  var board = Board.torus(8, 8)
  board.interchange([0, 1])
  position = Position<2, 1> { bits: [[0x0000_0018_2400_0100], [0x0040_0000_1a00_0003]] }
  expect Symmetries<2, 1>.new(Board.grid(8, 8)).representative(position).bits
    == [[0x0001_0024_1800_0000], [0x0300_001a_0000_4000]]
  expect Symmetries<2, 1>.new(board).representative(position).bits
    == [[0x8000_120c_0000_0000], [0x0000_0d00_0020_0081]]
}
