// Compares the package with a plain version of how a representative is chosen, on boards that are
// too large for the model to find their symmetries. Callers save representatives, so the choice
// mustn't change, however it's computed.

import random { Rng }
import symmetry { Board, Position, Symmetries }

import ./checks { check_positions }
import ./model
import ./samples

// With has_twins, the first color and the last may trade places.
fn check_board<colors, words>(edit rng: Rng, board: Board, has_twins: Bool = false) {
  var described = copy board, twins = List<List<Int>>()
  if has_twins {
    described.interchange([0, colors - 1])
    twins = [[0], [colors - 1]]
  }

  positions = positions_to_try<colors, words>(edit rng, board.cell_count)
  check_positions(edit rng, described, twins, positions)
}

// These are the start of a game, its middle, a full board, and two positions with spare bits.
fn positions_to_try<colors, words>(
  edit rng: Rng,
  cell_count: Size,
) -> List<Position<colors, words>> {
  var positions = List<Position<colors, words>>(), game = Position<colors, words> {}
  var full = Position<colors, words> {}, with_turn = Position<colors, words> {}
  for turn, cell in samples.shuffled(edit rng, cell_count) {
    if turn < 3 or turn == cell_count / 2 { positions.push(game) }
    game.add(turn % colors, cell)
    full.add(colors - 1, cell)
  }

  with_turn.add(rng.below(colors), 64 * words - 1)
  positions.extend([full, with_turn, samples.random_bits<colors, words>(edit rng)])
  positions
}

test "the usual boards get the plain version's answers" {
  set_time_limit(120s)

  var rng = random.new(1)
  match each(0..6) {
    0 => check_board<2, 1>(edit rng, Board.grid(8, 8))
    1 => check_board<2, 2>(edit rng, samples.hex(11))
    2 => check_board<2, 6>(edit rng, Board.grid(19, 19))
    3 => check_board<2, 1>(edit rng, Board.ring(24))
    4 => check_board<2, 1>(edit rng, Board.torus(8, 8), has_twins: true)
    else => check_board<2, 6>(edit rng, Board.torus(19, 19))
  }
}

test "boards of any shape and numbering get the plain version's answers" (seed: u64) {
  set_time_limit(120s)

  var rng = random.new(seed)
  (width, height) = (1 + rng.below(10), 1 + rng.below(10))
  var board = match rng.below(4) {
    0 => Board.grid(width, height)
    1 => Board.torus(width, height)
    2 => Board.ring(width * height)
    else => samples.one_way_ring(width * height)
  }

  if rng.chance(0.2) {
    cells = samples.shuffled(edit rng, board.cell_count)
    board.links = board.links.map(link => model.moved_link(link, cells))
  }

  has_twins = rng.chance(0.5)
  if board.cell_count <= 64 {
    check_board<2, 1>(edit rng, board, has_twins)
  } else {
    check_board<2, 2>(edit rng, board, has_twins)
  }
}

test "boards of many words get the plain version's answers" {
  set_time_limit(120s)

  var rng = random.new(1)
  match each(0..4) {
    0 => check_board<2, 3>(edit rng, Board.torus(5, 5))
    1 => check_board<2, 4>(edit rng, Board.grid(16, 16), has_twins: true)
    2 => check_board<2, 11>(edit rng, Board.grid(26, 26))
    else => check_board<2, 11>(edit rng, samples.one_way_ring(650))
  }
}

test "games of three or more colors get the plain version's answers" {
  set_time_limit(120s)

  var rng = random.new(1)
  match each(0..11) {
    0 => check_board<3, 1>(edit rng, Board.torus(4, 12))
    1 => check_board<3, 2>(edit rng, Board.torus(4, 18))
    2 => check_board<5, 1>(edit rng, Board.torus(8, 8), has_twins: true)
    3 => check_board<4, 3>(edit rng, Board.torus(9, 16))
    4 => check_board<3, 6>(edit rng, Board.grid(19, 19), has_twins: true)
    5 => check_board<5, 4>(edit rng, Board.grid(16, 16))
    6 => check_board<3, 1>(edit rng, Board.torus(5, 7))
    7 => check_board<9, 1>(edit rng, Board.ring(12), has_twins: true)
    8 => check_board<4, 1>(edit rng, Board.ring(30))
    9 => check_board<3, 1>(edit rng, Board.ring(64))
    else => check_board<3, 3>(edit rng, Board.ring(136), has_twins: true)
  }
}

test "a board that slides takes its colors along with their squares" {
  set_time_limit(120s)

  var rng = random.new(1)
  match each(0..4) {
    0 => check_board<2, 3>(edit rng, samples.with_alternating_owners(Board.ring(136), 2))
    1 => check_board<4, 3>(edit rng, samples.with_alternating_owners(Board.ring(136), 4))
    2 => check_board<3, 3>(edit rng, samples.with_alternating_owners(samples.one_way_ring(150), 3))
    else => check_board<4, 1>(edit rng, samples.with_alternating_owners(Board.torus(4, 12), 4))
  }
}

test "squares whose interchangeable owners alternate cost a board no symmetry" {
  expect Symmetries<2, 3>.new(samples.with_alternating_owners(Board.ring(136), 2)).transforms().size
    == 2 * 136
  expect Symmetries<4, 1>.new(samples.with_alternating_owners(Board.torus(4, 12), 4))
      .transforms().size
    == 4 * 48
}

// These have too many orders for the model to try. But no cell can move, so reducing only sorts.
fn check_sorting<colors, words>(edit rng: Rng) {
  // Two sides and a color with no twin are scattered among the interchangeable colors.
  all = samples.shuffled(edit rng, colors).map(color => Int(color))
  sides: List<List<Int>> = [all[0..2].sorted(), all[2..4].sorted()].sorted()
  twins = all[5..].sorted()
  board = Board { ..samples.one_way_path(64 * words), sides, interchangeable: [twins] }

  // Few different words make for equal twins, and for twins that differ only in a later word.
  var position = Position<colors, words> {}
  for edit bitboard in position.bits {
    for edit word in bitboard { word = u64(rng.below(4)) << 62 }
  }

  var sorted = copy position
  for at, bitboard in twins.map(color => position.bits[color]).sorted().reversed() {
    sorted.bits[twins[at]] = bitboard
  }

  for at, side in sides.map(side => side.map(color => position.bits[color])).sorted().reversed() {
    for kind, bitboard in side { sorted.bits[sides[at][kind]] = bitboard }
  }

  symmetries = Symmetries<colors, words>.new(board)
  reduced = symmetries.reduce(position)
  expect reduced.representative == sorted
  expect symmetries.restore(reduced.transform, sorted) == position
  expect symmetries.reduce(sorted).transform == symmetries.transforms()[0]
}

test "many interchangeable colors are sorted greatest first, and so are the sides among them" (
  seed: u64,
) {
  var rng = random.new(seed)
  check_sorting<12, 1>(edit rng)
  check_sorting<40, 2>(edit rng)
}
