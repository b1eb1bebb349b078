import random { Rng }
import symmetry { Board, Move, Position, Symmetries }

import ./samples

fn random_move(edit rng: Rng, cell_count: Size, color_count: Size) -> Move {
  Move {
    color: rng.below(color_count),
    from: if rng.chance(0.4) { some(rng.below(cell_count)) } else { none },
    to: if rng.chance(0.8) { some(rng.below(cell_count)) } else { none },
  }
}

fn played<colors, words>(position: Position<colors, words>, move: Move) -> Position<colors, words> {
  var next = position
  if move.from is some(cell) { next.remove(move.color, cell) }
  if move.to is some(cell) { next.add(move.color, cell) }
  next
}

test "a move that's translated back does what it did to the representative" (seed: u64) {
  var rng = random.new(seed)
  board = samples.random_board(edit rng, 6, 4)
  symmetries = Symmetries<4, 1>.new(board)
  position = samples.random_position<4, 1>(edit rng, board.cell_count)
  reduced = symmetries.reduce(position)
  for _ in 0..10 {
    move = random_move(edit rng, board.cell_count, 4)
    original = symmetries.restore_move(reduced.transform, move)
    expect played(position, original)
      == symmetries.restore(reduced.transform, played(reduced.representative, move))
    expect symmetries.apply_to_move(reduced.transform, original) == move
  }
}

test "a move in Hex changes color when the sides are swapped" {
  hex = Symmetries<2, 1>.new(samples.hex(3))
  images = hex.transforms().map(transform => hex.apply_to_move(transform, Move { color: 0, to: 1 }))
  expect Set.of(images.map(move => (move.color, move.to else -1)))
    == Set.of([(0, 1), (0, 7), (1, 3), (1, 5)])
}
