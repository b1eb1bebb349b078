import random
import sim
import symmetry { Board, Move, Position, Symmetries }
import tasks

import ./model
import ./samples { square }

test "a move that's translated back does what it did to the representative" (seed: u64) {
  var rng = random.new(seed)
  board = samples.random_board(edit rng, 6, 4)
  symmetries = Symmetries<4, 1>.new(board)
  position = samples.random_position<4, 1>(edit rng, board.cell_count)
  reduced = symmetries.reduce(position)
  for _ in 0..10 {
    move = samples.random_move(edit rng, board.cell_count, 4)
    original = symmetries.restore_move(reduced.transform, move)
    expect model.played(position, original)
      == symmetries.restore(reduced.transform, model.played(reduced.representative, move))
    expect symmetries.apply_to_move(reduced.transform, original) == move
  }
}

test "a move in Hex changes color when the sides are swapped" {
  hex = Symmetries<2, 1>.new(samples.hex(3))
  images = hex.transforms().map(transform => hex.apply_to_move(transform, Move { color: 0, to: 1 }))
  expect Set.of(images.map(move => (move.color, move.to else -1)))
    == Set.of([(0, 1), (0, 7), (1, 3), (1, 5)])
}

test "the first of each set of equivalent moves is kept, and no other" (seed: u64) {
  var rng = random.new(seed)
  board = samples.random_board(edit rng, 5, 4)
  symmetries = Symmetries<4, 1>.new(board)
  allowed = model.all_symmetries(board, 4)
  for _ in 0..4 {
    position = samples.random_position<4, 1>(edit rng, board.cell_count)
    moves = List.filled_by(rng.below(30), _ => samples.random_move(edit rng, board.cell_count, 4))
    expect symmetries.distinct_moves(position, moves)
      == model.distinct_moves(allowed, position, moves)
  }
}

test "with sides too, the first of each set of equivalent moves is kept" (seed: u64) {
  var rng = random.new(seed)
  board = samples.random_board_with_sides(edit rng, 3, 6)
  symmetries = Symmetries<6, 1>.new(board)
  allowed = model.all_symmetries(board, 6)
  for _ in 0..4 {
    position = samples.random_position<6, 1>(edit rng, board.cell_count)
    moves = List.filled_by(rng.below(60), _ => samples.random_move(edit rng, board.cell_count, 6))
    expect symmetries.distinct_moves(position, moves)
      == model.distinct_moves(allowed, position, moves)
  }
}

fn distinct_placements<words>(board: Board, position: Position<2, words>) -> List<Int> {
  empty = List
    .filled_by(board.cell_count, cell => cell)
    .filter(cell => not position.has(0, cell) and not position.has(1, cell))
  moves = empty.map(cell => Move { color: 1, to: cell })
  Symmetries<2, words>.new(board).distinct_moves(position, moves).filter_map(move => move.to)
}

test "familiar openings have their known numbers of choices" {
  square = Board.grid(3, 3)
  expect distinct_placements(square, Position<2, 1> {}) == [0, 1, 4]
  expect distinct_placements(square, Position { bits: [[0b1], [0]] }) == [1, 2, 4, 5, 8]
  expect distinct_placements(square, Position { bits: [[0b1], [0b10]] }) == [2, 3, 4, 5, 6, 7, 8]
  expect distinct_placements(Board.grid(19, 19), Position<2, 6> {}).size == 55
  expect distinct_placements(Board.torus(8, 8), Position<2, 1> {}) == [0]
  expect distinct_placements(Board.torus(8, 8), Position { bits: [[1], [0]] }).size == 14
}

test "the two ways around a ring are the same choice unless it's one-way" {
  position = Position { bits: [[0b1], [0]] }
  expect distinct_placements(Board.ring(5), position) == [1, 2]
  expect distinct_placements(samples.one_way_ring(5), position) == [1, 2, 3, 4]
}

test "colors that haven't been played yet are one choice" {
  var board = Board.grid(3, 1)
  board.interchange([0, 1, 2])
  position = Position<3, 1> { bits: [[0], [0b1], [0]] }
  moves = List.filled_by(3, color => Move { color, to: 1 })
  expect Symmetries<3, 1>.new(board).distinct_moves(position, moves) == moves[..2]
}

test "a repeat is removed even where the position has no symmetry" {
  symmetries = Symmetries<2, 1>.new(Board.grid(3, 3))
  position = Position { bits: [[0b1], [0b10]] }
  moves = List.filled_by(7, at => Move { color: 0, to: at + 2 })
  var repeating = copy moves
  at = each(0..7)
  repeating.insert(at, moves[at])
  expect symmetries.distinct_moves(position, repeating) == moves
  expect symmetries.distinct_moves(position, moves + moves) == moves
  expect symmetries.distinct_moves(position, []).is_empty()
}

test "a list with a move that doesn't exist causes a panic" {
  sim.allow_panics(1)
  symmetries = Symmetries<2, 1>.new(Board.grid(3, 3))
  position = Position<2, 1> { bits: each([[0], [0]], [[0b1], [0]], [[0b1], [0b10]]) }
  (color, cell) = each((0, 9), (0, -1), (2, 4), (-1, 4))
  moves: List<Move> = [Move { color: 0, to: 2 }, Move { color, to: cell }].last_items(each(1, 2))
  expect tasks.isolated(() => symmetries.distinct_moves(position, moves)) fails tasks.StopReport {
    reason: :panic,
    ..,
  }
}

test "translating a move that names a spare bit causes a panic" {
  sim.allow_panics(2)
  symmetries = Symmetries<3, 1>.new(square([0, 1, 2]))
  transform = symmetries.transforms()[0]
  (placement, removal) = (Move { color: 0, to: 9 }, Move { color: 0, from: 9 })
  expect tasks.isolated(
    () => symmetries.apply_to_move(transform, placement)
  ) fails tasks.StopReport { reason: :panic, .. }
  expect tasks.isolated(() => symmetries.restore_move(transform, removal)) fails tasks.StopReport {
    reason: :panic,
    ..,
  }
}
