// Taking a move to a transformed position, and back.

import random
import sim
import symmetry { Board, Move, Symmetries }
import tasks

import ./model
import ./samples { placed, square }

test "a move that's translated back does what it did to the representative" (seed: u64) {
  var rng = random.new(seed)
  board = samples.random_board(edit rng, 6, 4)
  symmetries = Symmetries<4, 1>.new(board)
  position = samples.random_position<4, 1>(edit rng, board.cell_count)
  reduced = symmetries.reduce(position)
  for _ in 0..10 {
    move = samples.random_move(edit rng, board.cell_count, 4)
    original = symmetries.restore_move(reduced.transform, move)
    expect model.played(position, original)
      == symmetries.restore(reduced.transform, model.played(reduced.representative, move))
    expect symmetries.apply_to_move(reduced.transform, original) == move
  }
}

test "a move in Hex changes color when the sides are swapped" {
  hex = Symmetries<2, 1>.new(samples.hex(3))
  images = hex.transforms().map(transform => hex.apply_to_move(transform, Move { color: 0, to: 1 }))
  expect Set.of(images.map(move => (move.color, move.to else -1)))
    == Set.of([(0, 1), (0, 7), (1, 3), (1, 5)])
}

test "translating a move that names a spare bit causes a panic" {
  sim.allow_panics(2)
  symmetries = Symmetries<3, 1>.new(square([0, 1, 2]))
  transform = symmetries.transforms()[0]
  (placement, removal) = (Move { color: 0, to: 9 }, Move { color: 0, from: 9 })
  expect tasks.isolated(
    () => symmetries.apply_to_move(transform, placement)
  ) fails tasks.StopReport { reason: :panic, .. }
  expect tasks.isolated(() => symmetries.restore_move(transform, removal)) fails tasks.StopReport {
    reason: :panic,
    ..,
  }
}

test "a promotion in chess is translated among all four forms of its position" {
  chess = Symmetries<12, 1>.new(samples.chess())
  expect chess.transforms().size == 4
  forms = [
    (placed<12>([(5, 4), (0, 49), (11, 47)]), Move { color: 0, from: 49, to: 57, promotion: 4 }),
    (placed<12>([(5, 3), (0, 54), (11, 40)]), Move { color: 0, from: 54, to: 62, promotion: 4 }),
    (placed<12>([(11, 60), (6, 9), (5, 23)]), Move { color: 6, from: 9, to: 1, promotion: 10 }),
    (placed<12>([(11, 59), (6, 14), (5, 16)]), Move { color: 6, from: 14, to: 6, promotion: 10 }),
  ]

  for (position, move) in forms {
    for (other, other_move) in forms {
      (there, back) = (chess.reduce(position), chess.reduce(other))
      expect there.representative == back.representative
      expect chess.restore_move(back.transform, chess.apply_to_move(there.transform, move))
        == other_move
    }
  }
}

test "a promotion that's translated back does what it did to the representative" (seed: u64) {
  var rng = random.new(seed)
  board = samples.random_board_with_sides(edit rng, 5, 6)
  symmetries = Symmetries<6, 1>.new(board)
  position = samples.random_position<6, 1>(edit rng, board.cell_count)
  reduced = symmetries.reduce(position)
  for _ in 0..10 {
    move = Move {
      ..samples.random_move(edit rng, board.cell_count, 6),
      promotion: i32(rng.below(6)),
    }

    original = symmetries.restore_move(reduced.transform, move)
    expect model.played(position, original)
      == symmetries.restore(reduced.transform, model.played(reduced.representative, move))
    expect symmetries.apply_to_move(reduced.transform, original) == move
  }
}

test "translating a promotion to a color that doesn't exist causes a panic" {
  sim.allow_panics(1)
  symmetries = Symmetries<2, 1>.new(Board.grid(3, 3))
  (transform, move) =
    (symmetries.transforms()[0], Move { color: 0, to: 4, promotion: i32(each(-1, 2)) })
  is_forward = each(true, false)
  expect tasks.isolated(() => {
    if is_forward {
      symmetries.apply_to_move(transform, move)
    } else {
      symmetries.restore_move(transform, move)
    }
  }) fails tasks.StopReport { reason: :panic, .. }
}
