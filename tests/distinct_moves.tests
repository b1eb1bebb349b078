// Removing equivalent moves: first plain ones, then promotions, and then for a named mover.

import random { Rng }
import sim
import symmetry { Board, Move, Position, Symmetries }
import tasks

import ./model
import ./samples { placed, square }

test "the first of each set of equivalent moves is kept, and no other" (seed: u64) {
  var rng = random.new(seed)
  board = samples.random_board(edit rng, 5, 4)
  symmetries = Symmetries<4, 1>.new(board)
  allowed = model.all_symmetries(board, 4)
  for _ in 0..4 {
    position = samples.random_position<4, 1>(edit rng, board.cell_count)
    moves = List.filled_by(rng.below(30), _ => samples.random_move(edit rng, board.cell_count, 4))
    expect symmetries.distinct_moves(position, moves)
      == model.distinct_moves(allowed, position, moves)
  }
}

test "with sides too, the first of each set of equivalent moves is kept" (seed: u64) {
  var rng = random.new(seed)
  board = samples.random_board_with_sides(edit rng, 3, 6)
  symmetries = Symmetries<6, 1>.new(board)
  allowed = model.all_symmetries(board, 6)
  for _ in 0..4 {
    position = samples.random_position<6, 1>(edit rng, board.cell_count)
    moves = List.filled_by(rng.below(60), _ => samples.random_move(edit rng, board.cell_count, 6))
    expect symmetries.distinct_moves(position, moves)
      == model.distinct_moves(allowed, position, moves)
  }
}

fn distinct_placements<words>(board: Board, position: Position<2, words>) -> List<Int> {
  empty = List
    .filled_by(board.cell_count, cell => cell)
    .filter(cell => not position.has(0, cell) and not position.has(1, cell))
  moves = empty.map(cell => Move { color: 1, to: cell })
  Symmetries<2, words>.new(board).distinct_moves(position, moves).filter_map(move => move.to)
}

test "familiar openings have their known numbers of choices" {
  square = Board.grid(3, 3)
  expect distinct_placements(square, Position<2, 1> {}) == [0, 1, 4]
  expect distinct_placements(square, Position { bits: [[0b1], [0]] }) == [1, 2, 4, 5, 8]
  expect distinct_placements(square, Position { bits: [[0b1], [0b10]] }) == [2, 3, 4, 5, 6, 7, 8]
  expect distinct_placements(Board.grid(19, 19), Position<2, 6> {}).size == 55
  expect distinct_placements(Board.torus(8, 8), Position<2, 1> {}) == [0]
  expect distinct_placements(Board.torus(8, 8), Position { bits: [[1], [0]] }).size == 14
}

test "the two ways around a ring are the same choice unless it's one-way" {
  position = Position { bits: [[0b1], [0]] }
  expect distinct_placements(Board.ring(5), position) == [1, 2]
  expect distinct_placements(samples.one_way_ring(5), position) == [1, 2, 3, 4]
}

test "colors that haven't been played yet are one choice" {
  var board = Board.grid(3, 1)
  board.interchange([0, 1, 2])
  position = Position<3, 1> { bits: [[0], [0b1], [0]] }
  moves = List.filled_by(3, color => Move { color, to: 1 })
  expect Symmetries<3, 1>.new(board).distinct_moves(position, moves) == moves[..2]
}

test "a repeat is removed even where the position has no symmetry" {
  symmetries = Symmetries<2, 1>.new(Board.grid(3, 3))
  position = Position { bits: [[0b1], [0b10]] }
  moves = List.filled_by(7, at => Move { color: 0, to: at + 2 })
  var repeating = copy moves
  at = each(0..7)
  repeating.insert(at, moves[at])
  expect symmetries.distinct_moves(position, repeating) == moves
  expect symmetries.distinct_moves(position, moves + moves) == moves
  expect symmetries.distinct_moves(position, []).is_empty()
}

test "a list with a move that doesn't exist causes a panic" {
  sim.allow_panics(1)
  symmetries = Symmetries<2, 1>.new(Board.grid(3, 3))
  position = Position<2, 1> { bits: each([[0], [0]], [[0b1], [0]], [[0b1], [0b10]]) }
  (color, cell) = each((0, 9), (0, -1), (2, 4), (-1, 4))
  moves: List<Move> = [Move { color: 0, to: 2 }, Move { color, to: cell }].last_items(each(1, 2))
  expect tasks.isolated(() => symmetries.distinct_moves(position, moves)) fails tasks.StopReport {
    reason: :panic,
    ..,
  }
}

test "sides that stand alike are one choice, for each kind of piece" {
  symmetries = Symmetries<6, 1>.new(square(sides: [[0, 1], [2, 3], [4, 5]]))
  expect symmetries.transforms().size == 8
  center = List.filled_by(6, color => Move { color, to: 4 })
  corner = List.filled_by(6, color => Move { color, to: 0 })
  expect symmetries.distinct_moves(Position {}, center) == center[..2]
  expect symmetries.distinct_moves(placed([(0, 4)]), corner) == corner[..4]
}

test "promotions are different choices, unless a symmetry turns one into another" {
  chess = Symmetries<12, 1>.new(samples.chess())
  moves = [48, 55].flat_map(from => {
    [4, 3, 2, 1].map(piece => Move { color: 0, from, to: from + 8, promotion: i32(piece) })
  })

  expect chess.distinct_moves(placed([(0, 48), (0, 55)]), moves) == moves[..4]
  expect chess.distinct_moves(placed([(0, 48), (0, 55), (5, 4)]), moves) == moves
}

test "becoming one's own color is the same choice as not saying, and the first is kept" {
  chess = Symmetries<12, 1>.new(samples.chess())
  plain = Move { color: 0, from: each(some(8), none), to: 16 }
  spelled_out = Move { ..plain, promotion: 0 }
  expect chess.distinct_moves(placed([(0, 8)]), [spelled_out, plain]) == [spelled_out]
  expect chess.distinct_moves(placed([(0, 8)]), [plain, spelled_out]) == [plain]
}

test "joining a twin isn't the same choice as staying with one's own side" {
  symmetries = Symmetries<6, 1>.new(Board { ..Board.ring(1), sides: [[0, 1], [2, 3], [4, 5]] })
  moves = [4, 2, 0].flat_map(color => List.filled_by(6, other => Move {
    color,
    to: 0,
    promotion: i32(other),
  }))

  expect symmetries.distinct_moves(Position {}, moves) == [moves[0], moves[1], moves[4], moves[5]]
}

test "the first of each set of equivalent promotions is kept, and no other" (seed: u64) {
  var rng = random.new(seed)
  board = if rng.chance(0.7) {
    samples.random_board_with_sides(edit rng, 3, 6)
  } else {
    samples.random_board(edit rng, 3, 6)
  }

  symmetries = Symmetries<6, 1>.new(board)
  allowed = model.all_symmetries(board, 6)
  for _ in 0..3 {
    position = samples.random_position<6, 1>(edit rng, board.cell_count)

    // Moves on the same few cells differ only in their colors, so many are equivalent.
    few = List.filled_by(2, _ => samples.random_move(edit rng, board.cell_count, 6))
    moves = List.filled_by(rng.below(40), _ => {
      promotion = if rng.chance(0.8) { some(i32(rng.below(6))) } else { none }
      Move { ..few[rng.below(2)], color: rng.below(6), promotion }
    })

    expect symmetries.distinct_moves(position, moves)
      == model.distinct_moves(allowed, position, moves)
  }
}

test "a list with a promotion to a color that doesn't exist causes a panic" {
  sim.allow_panics(1)
  symmetries = Symmetries<2, 1>.new(Board.grid(3, 3))
  position = Position<2, 1> { bits: each([[0], [0]], [[0b1], [0]], [[0b1], [0b10]]) }
  moves = [Move { color: 0, to: 2 }, Move { color: 0, to: 4, promotion: i32(each(-1, 2)) }]
  expect tasks.isolated(() => symmetries.distinct_moves(position, moves)) fails tasks.StopReport {
    reason: :panic,
    ..,
  }
}

test "both pushes of a neutral stone are kept for a player, since only one of them wins" {
  var board = Board.grid(3, 1)
  board.interchange([0, 1])
  board.mark(2, owner: 0)
  board.mark(0, owner: 1)
  (symmetries, position) = (Symmetries<3, 1>.new(board), placed<3>([(2, 1)]))
  pushes = [0, 2].map(to => Move { color: 2, from: 1, to })
  expect symmetries.distinct_moves(position, pushes, mover: each(0, 1)) == pushes
  expect symmetries.distinct_moves(position, pushes, mover: 2) == pushes[..1]
  expect symmetries.distinct_moves(position, pushes) == pushes[..1]
}

test "Neutron has five openings" {
  var board = Board.grid(5, 5), position = placed<3>([(2, 12)])
  board.interchange([0, 1])
  for x in 0..5 {
    for color, cell in [x, 20 + x] {
      board.mark(cell, owner: color)
      position.add(color, cell)
    }
  }

  neutron = Symmetries<3, 1>.new(board)
  moves = [6, 7, 8, 10, 14, 16, 17, 18].map(to => Move { color: 2, from: 12, to })
  expect neutron.distinct_moves(position, moves, mover: each(0, 1)).filter_map(move => move.to)
    == [6, 7, 10, 16, 17]
  expect neutron.distinct_moves(position, moves).filter_map(move => move.to) == [6, 7, 10]
}

fn kept_colors<colors>(board: Board, mover: Int?) -> List<Int> {
  moves = List.filled_by(colors, color => Move { color, to: 4 })
  Symmetries<colors, 1>.new(board).distinct_moves(Position {}, moves, mover).map(move => move.color)
}

test "on the empty board, only the players who wait are one choice" {
  board = square([0, 1, 2])
  expect kept_colors<3>(board, each(0, 1)) == [0, 1]
  expect kept_colors<3>(board, 2) == [0, 2]
}

test "any of a side's colors names it as the mover" {
  board = square(sides: [[0, 1], [2, 3]])
  expect kept_colors<4>(board, each(0..4)) == [0, 1, 2, 3]
  expect kept_colors<4>(board, none) == [0, 1]
}

test "a mover that doesn't exist causes a panic, even with no moves" {
  sim.allow_panics(1)
  symmetries = Symmetries<3, 1>.new(square([0, 1, 2]))
  position = each(placed<3>([]), placed<3>([(0, 0), (1, 1)]))
  moves = List.filled_by(each(0, 1, 3), color => Move { color, to: 4 })
  mover = each(3, -1)
  expect tasks.isolated(
    () => symmetries.distinct_moves(position, moves, mover)
  ) fails tasks.StopReport { reason: :panic, .. }
}

// Unless players stand alike, few symmetries of a position would change the mover. So the position
// is usually made symmetric, by adding its images under one renaming.
fn check_choices<colors>(edit rng: Rng, board: Board) {
  symmetries = Symmetries<colors, 1>.new(board)
  allowed = model.all_symmetries(board, colors)
  var position = Position<colors, 1> {}
  for _ in 0..rng.below(3) {
    position.add(rng.below(colors), rng.below(board.cell_count + 1))
  }

  renaming = allowed[rng.below(allowed.size)]
  for _ in 0..if rng.chance(0.8) { 12 } else { 0 } {
    for color, bits in renaming.of_position(position).bits { position.bits[color][0] |= bits[0] }
  }

  // Each of a few moves comes with some of its images, which may or may not be the same choice.
  var moves = List<Move>()
  for _ in 0..4 {
    var move = samples.random_move(edit rng, board.cell_count, colors)
    if rng.chance(0.4) { move.promotion = i32(rng.below(colors)) }
    for _ in 0..6 { moves.push(allowed[rng.below(allowed.size)].of_move(move)) }
  }

  rng.shuffle(edit moves)
  for mover in 0..colors {
    expect symmetries.distinct_moves(position, moves, mover)
      == model.distinct_moves(model.keeping_mover(board, allowed, mover), position, moves)
  }
}

test "the mover keeps the first of each real choice, and no other" (seed: u64) {
  set_time_limit(120s)

  var rng = random.new(seed)
  board = samples.random_board(edit rng, 5, 4)
  check_choices<4>(edit rng, board)
  with_sides = samples.random_board_with_sides(edit rng, 3, 6)
  check_choices<6>(edit rng, with_sides)
}

test "a shuffle may keep the mover only together with a trade of twins" (seed: u64) {
  var rng = random.new(seed), board = Board.grid(3, 1)
  for color in [0, 3, 4] { board.mark(0, owner: color) }
  for color in [1, 2, 5] { board.mark(2, owner: color) }
  board.interchange([0, 1, 2, 3, 4, 5])
  if rng.chance(0.5) { board.specials.clear() }
  check_choices<6>(edit rng, board)
}

test "passes and removals are compared like any other move, even with a promotion" {
  symmetries = Symmetries<3, 1>.new(square([0, 1, 2]))
  var position = placed<3>([(0, 0), (1, 2), (2, 1)])
  moves: List<Move> = [
    Move { color: 0 },
    Move { color: 1 },
    Move { color: 2 },
    Move { color: 0, from: 0 },
    Move { color: 1, from: 2 },
    Move { color: 0, promotion: 2 },
    Move { color: 1, promotion: 2 },
  ]

  expect symmetries.distinct_moves(position, moves, each(some(2), none))
    == [moves[0], moves[2], moves[3], moves[5]]
  expect symmetries.distinct_moves(position, moves, each(0, 1)) == moves
  position.add(0, 9)
  expect symmetries.distinct_moves(position, moves, 2) == moves
}
