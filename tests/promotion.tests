import random
import sim
import symmetry { Board, Move, Position, Symmetries }
import tasks

import ./model
import ./samples { placed }

test "a promotion in chess is translated among all four forms of its position" {
  chess = Symmetries<12, 1>.new(samples.chess())
  expect chess.transforms().size == 4
  forms = [
    (placed<12>([(5, 4), (0, 49), (11, 47)]), Move { color: 0, from: 49, to: 57, promotion: 4 }),
    (placed<12>([(5, 3), (0, 54), (11, 40)]), Move { color: 0, from: 54, to: 62, promotion: 4 }),
    (placed<12>([(11, 60), (6, 9), (5, 23)]), Move { color: 6, from: 9, to: 1, promotion: 10 }),
    (placed<12>([(11, 59), (6, 14), (5, 16)]), Move { color: 6, from: 14, to: 6, promotion: 10 }),
  ]

  for (position, move) in forms {
    for (other, other_move) in forms {
      (there, back) = (chess.reduce(position), chess.reduce(other))
      expect there.representative == back.representative
      expect chess.restore_move(back.transform, chess.apply_to_move(there.transform, move))
        == other_move
    }
  }
}

test "a promotion that's translated back does what it did to the representative" (seed: u64) {
  var rng = random.new(seed)
  board = samples.random_board_with_sides(edit rng, 5, 6)
  symmetries = Symmetries<6, 1>.new(board)
  position = samples.random_position<6, 1>(edit rng, board.cell_count)
  reduced = symmetries.reduce(position)
  for _ in 0..10 {
    move = Move {
      ..samples.random_move(edit rng, board.cell_count, 6),
      promotion: i32(rng.below(6)),
    }

    original = symmetries.restore_move(reduced.transform, move)
    expect model.played(position, original)
      == symmetries.restore(reduced.transform, model.played(reduced.representative, move))
    expect symmetries.apply_to_move(reduced.transform, original) == move
  }
}

test "translating a promotion to a color that doesn't exist causes a panic" {
  sim.allow_panics(1)
  symmetries = Symmetries<2, 1>.new(Board.grid(3, 3))
  (transform, move) =
    (symmetries.transforms()[0], Move { color: 0, to: 4, promotion: i32(each(-1, 2)) })
  is_forward = each(true, false)
  expect tasks.isolated(() => {
    if is_forward {
      symmetries.apply_to_move(transform, move)
    } else {
      symmetries.restore_move(transform, move)
    }
  }) fails tasks.StopReport { reason: :panic, .. }
}

test "promotions are different choices, unless a symmetry turns one into another" {
  chess = Symmetries<12, 1>.new(samples.chess())
  moves = [48, 55].flat_map(from => {
    [4, 3, 2, 1].map(piece => Move { color: 0, from, to: from + 8, promotion: i32(piece) })
  })

  expect chess.distinct_moves(placed([(0, 48), (0, 55)]), moves) == moves[..4]
  expect chess.distinct_moves(placed([(0, 48), (0, 55), (5, 4)]), moves) == moves
}

test "becoming one's own color is the same choice as not saying, and the first is kept" {
  chess = Symmetries<12, 1>.new(samples.chess())
  plain = Move { color: 0, from: each(some(8), none), to: 16 }
  spelled_out = Move { ..plain, promotion: 0 }
  expect chess.distinct_moves(placed([(0, 8)]), [spelled_out, plain]) == [spelled_out]
  expect chess.distinct_moves(placed([(0, 8)]), [plain, spelled_out]) == [plain]
}

test "joining a twin isn't the same choice as staying with one's own side" {
  symmetries = Symmetries<6, 1>.new(Board { ..Board.ring(1), sides: [[0, 1], [2, 3], [4, 5]] })
  moves = [4, 2, 0].flat_map(color => List.filled_by(6, other => Move {
    color,
    to: 0,
    promotion: i32(other),
  }))

  expect symmetries.distinct_moves(Position {}, moves) == [moves[0], moves[1], moves[4], moves[5]]
}

test "the first of each set of equivalent promotions is kept, and no other" (seed: u64) {
  var rng = random.new(seed)
  board = if rng.chance(0.7) {
    samples.random_board_with_sides(edit rng, 3, 6)
  } else {
    samples.random_board(edit rng, 3, 6)
  }

  symmetries = Symmetries<6, 1>.new(board)
  allowed = model.all_symmetries(board, 6)
  for _ in 0..3 {
    position = samples.random_position<6, 1>(edit rng, board.cell_count)

    // Moves on the same few cells differ only in their colors, so many are equivalent.
    few = List.filled_by(2, _ => samples.random_move(edit rng, board.cell_count, 6))
    moves = List.filled_by(rng.below(40), _ => {
      promotion = if rng.chance(0.8) { some(i32(rng.below(6))) } else { none }
      Move { ..few[rng.below(2)], color: rng.below(6), promotion }
    })

    expect symmetries.distinct_moves(position, moves)
      == model.distinct_moves(allowed, position, moves)
  }
}

test "a list with a promotion to a color that doesn't exist causes a panic" {
  sim.allow_panics(1)
  symmetries = Symmetries<2, 1>.new(Board.grid(3, 3))
  position = Position<2, 1> { bits: each([[0], [0]], [[0b1], [0]], [[0b1], [0b10]]) }
  moves = [Move { color: 0, to: 2 }, Move { color: 0, to: 4, promotion: i32(each(-1, 2)) }]
  expect tasks.isolated(() => symmetries.distinct_moves(position, moves)) fails tasks.StopReport {
    reason: :panic,
    ..,
  }
}
