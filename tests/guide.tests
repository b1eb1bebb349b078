// The advice in README.md. test/guide.sh runs its examples.

import random
import symmetry { Board, Link, Move, Position, Symmetries }

import ./checks { form, transform_count }
import ./model { Renaming }
import ./samples { placed, square }

test "gravity keeps a Connect Four board upright" {
  var board = Board.grid(7, 6)
  kind = each(0, 1)  // The grid's own links are of kind 0, which is also the default.
  for cell in 0..35 { board.link_one_way(cell, cell + 7, kind) }
  expect Symmetries<2, 1>.new(board).transforms().size == 2
}

test "players who race in opposite directions keep a track from being mirrored" {
  var board = Board.grid(5, 1)
  for cell in 0..4 {
    board.link_one_way(cell, cell + 1, 1)
    board.link_one_way(cell + 1, cell, 2)
  }

  expect Symmetries<2, 1>.new(board).transforms().size == 1
}

test "diagonals keep the rows of a small torus straight" {
  var board = Board.torus(4, 4)
  for link in samples.stepped_torus(4, [(1, 1), (3, 1)]).links { board.link(link.from, link.to, 1) }
  symmetries = Symmetries<1, 1>.new(board)
  expect symmetries.transforms().size == 128
  for transform in symmetries.transforms() {
    row = symmetries.apply(transform, Position { bits: [[0xf]] }).bits[0][0]
    expect (row >> row.trailing_zeros()) is 0xf | 0x1111
  }
}

test "a spare bit keeps the turn with its player" {
  var board = Board.grid(3, 3)
  board.interchange([0, 1])
  symmetries = Symmetries<2, 1>.new(board)
  turn: u64 = 1 << 9
  own_corner = symmetries.representative(Position { bits: [[1 | turn], [0]] })
  expect own_corner == symmetries.representative(Position { bits: [[0], [4 | turn]] })
  expect own_corner != symmetries.representative(Position { bits: [[1], [turn]] })
}

test "a man in checkers is crowned in either form of its position" {
  checkers = Symmetries<4, 1>.new(samples.checkers())
  reduced = checkers.reduce(samples.placed([(0, 24), (3, 5), (0, 32)]))
  other = checkers.reduce(samples.placed([(2, 7), (1, 26), (2, 32)]))
  crowning = Move { color: 0, from: 24, to: 28, promotion: 1 }
  stored = checkers.apply_to_move(reduced.transform, crowning)
  expect other.representative == reduced.representative
  expect checkers.restore_move(reduced.transform, stored) == crowning
  expect checkers.restore_move(other.transform, stored)
    == Move { color: 2, from: 7, to: 3, promotion: 3 }
}

// Describes walls as README.md says to.
fn with_walls(board: Board, walls: [Int], keeps_links: Bool) -> Board {
  var walled = copy board
  if not keeps_links {
    walled.links.retain(link => not walls.has(link.from) and not walls.has(link.to))
  }

  for wall in walls {
    walled.mark(wall, kind: if keeps_links { 1 } else { 1 + wall })
  }

  walled
}

test "four walls cost a square no symmetry, with their links or without" {
  expect transform_count(with_walls(Board.grid(5, 5), [6, 8, 16, 18], each(true, false))) == 8
}

// Returns the same game with no cell at all for a wall.
fn without_cells(board: Board, walls: [Int]) -> Board {
  var smaller = Board { cell_count: board.cell_count - walls.size }
  for link in board.links {
    if walls.has(link.from) or walls.has(link.to) { continue }
    from = link.from - walls.count(wall => wall < link.from)
    smaller.links.push(Link { ..link, from, to: link.to - walls.count(wall => wall < link.to) })
  }

  smaller
}

test "any walls cost a board just the symmetries that they break" (seed: u64) {
  var rng = random.new(seed)
  (width, height) = (3 + rng.below(3), 3 + rng.below(3))
  board = if rng.chance(0.7) { Board.grid(width, height) } else { Board.torus(width, height) }
  shuffles = samples.shuffles_of(Symmetries<2, 1>.new(board)).map(renaming => renaming.cells)

  // Repeating each wall wherever one shuffle takes it leaves the board some symmetry.
  var walls = List<Int>()
  step = shuffles[rng.below(shuffles.size)]
  for _ in 0..1 + rng.below(2) {
    var cell = rng.below(board.cell_count)
    for _ in 0..4 {
      _ = walls.push_unique(cell)
      cell = step[cell]
    }
  }

  expect transform_count(with_walls(board, walls, true))
    == shuffles.count(cells => walls.all(wall => walls.has(cells[wall])))
  expect transform_count(with_walls(board, walls, false))
    == transform_count(without_cells(board, walls))
}

test "marks keep the holes in the corners of a peg solitaire board in place" {
  holes = [0, 1, 5, 6].flat_map(y => [0, 1, 5, 6].map(x => 7 * y + x))
  var board = Board.grid(7, 7)
  board.links.retain(link => not holes.has(link.from) and not holes.has(link.to))
  expect Symmetries<1, 1>.new(board) fails :tables_too_large(_)
  for hole in holes { board.mark(hole, hole) }
  expect Symmetries<1, 1>.new(board).transforms().size == 8
}

// Describes the order of turns as README.md says to. It takes a color of each player.
fn with_turns(board: Board, order: [Int]) -> Board {
  var described = copy board
  first = board.cell_count
  described.cell_count += order.size
  for at, color in order {
    described.link_one_way(first + at, first + (at + 1) % order.size, kind: 1, owner: color)
  }

  described
}

fn three_in_a_row() -> Board { Board { ..Board.grid(4, 4), interchangeable: [[0, 1, 2]] } }

// Color 0 is to move, and only cell 10 stops color 1 from winning.
fn kept_cells(board: Board, has_spare_bit: Bool) -> List<Int> {
  var position = placed<3>([(0, 4), (0, 7), (1, 2), (1, 6), (2, 1), (2, 5)])
  if has_spare_bit { position.add(0, board.cell_count) }
  moves = [0, 3, 8, 9, 10, 11, 12, 13, 14, 15].map(to => Move { color: 0, to })
  mover: Int? = if has_spare_bit { none } else { 0 }
  Symmetries<3, 1>.new(board).distinct_moves(position, moves, mover).filter_map(move => move.to)
}

test "interchangeable players trade places in any order, if no more is said" {
  expect kept_cells(three_in_a_row(), each(true, false)) == [0, 8, 9, 12, 13]
}

test "with the order of turns, the move that blocks the next player is kept" {
  expect kept_cells(with_turns(three_in_a_row(), [0, 1, 2]), each(true, false))
    == [0, 3, 8, 9, 10, 11, 12, 13, 14, 15]
}

test "with the order of turns, the next player's piece isn't the last player's" {
  symmetries = Symmetries<3, 1>.new(with_turns(three_in_a_row(), [0, 1, 2]))
  expect form(symmetries, [(1, 0)], 0) == form(symmetries, [(2, 0)], 1)
  expect form(symmetries, [(1, 0)], 0) != form(symmetries, [(2, 0)], 0)
}

// Whether each player is still followed by the same one, once both have been renamed.
fn keeps_order(renaming: Renaming, order: [Int]) -> Bool {
  images = order.map(color => Int(renaming.colors[color]))
  every at, image in images {
    order.find(image) is some(place)
      and order[(place + 1) % order.size] == images[(at + 1) % order.size]
  }
}

test "any players in any order keep just the symmetries that keep their order" (seed: u64) {
  set_time_limit(120s)

  var rng = random.new(seed)
  var board = if rng.chance(0.5) { Board.grid(2, 2) } else { samples.one_way_ring(3) }
  (kind_count, colors) = (1 + rng.below(2), samples.shuffled(edit rng, 6).map(color => Int(color)))
  players = colors.chunks(kind_count).list().first_items(2 + rng.below(4)).map(it => copy it)
  order = players.map(player => player[0])
  if kind_count == 1 { board.interchange(order) } else { board.sides = copy players }
  if rng.chance(0.3) {
    for at, color in order { board.mark(at % board.cell_count, owner: color) }
  }

  symmetries = Symmetries<6, 1>.new(with_turns(board, order))
  swaps = model.all_symmetries(board, 6)
  allowed = swaps.filter(renaming => keeps_order(renaming, order))
  var position = Position<6, 1> {}
  for _ in 0..rng.below(4) { position.add(rng.below(6), rng.below(board.cell_count)) }
  orbit = Set.of(allowed.map(renaming => renaming.of_position(position)))
  for image in Set.of(swaps.map(renaming => renaming.of_position(position))) {
    expect (symmetries.representative(image) == symmetries.representative(position))
      == orbit.has(image)
  }

  mover = order[rng.below(order.size)]
  moves = List.filled_by(6 * board.cell_count, at => Move { color: at % 6, to: at / 6 })
  expect symmetries.distinct_moves(position, moves, mover)
    == model.distinct_moves(model.keeping_mover(board, allowed, mover), position, moves)
}

test "two players or four only trade places by all moving round" {
  moves = List.filled_by(4, color => Move { color, to: 4 })
  two = Symmetries<4, 1>.new(with_turns(square([0, 1]), [0, 1]))
  expect two.transforms().size == 16
  expect two.distinct_moves(Position {}, moves).map(move => move.color) == [0, 2, 3]
  expect two.distinct_moves(Position {}, moves, mover: 0) == moves

  order: List<Int> = [0, 1, 2, 3]
  four = Symmetries<4, 1>.new(with_turns(square(order), order))
  expect four.transforms().size == 32
  expect four.distinct_moves(Position {}, moves) == moves[..1]
  expect four.distinct_moves(Position {}, moves, mover: 0) == moves
}
