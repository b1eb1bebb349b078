// Compares the package with a plain version of how a representative is chosen, on boards that are
// too large for the model to find their symmetries. Callers save representatives, so the choice
// mustn't change, however it's computed.

import random { Rng }
import splitmix
import symmetry { Board, Move, NeverFirst, Position, Symmetries }

import ./model { Renaming }
import ./samples

fn plain_fingerprint<colors, words>(position: Position<colors, words>, cell_count: Size) -> Int {
  var sum = 0
  for bitboard in position.bits {
    var hash = 0
    for word, bits in bitboard {
      var left = bits
      while left != 0 {
        cell = 64 * word + left.trailing_zeros()
        if cell < cell_count { hash ^= Int(splitmix.mix(u64(cell) + 1) % 65_536) }
        left &= left - 1
      }
    }

    sum += hash * (2 * hash + 1)
  }

  sum % 65_536
}

// Returns the place of the first renaming that gives the greatest of the images that have the least
// fingerprint.
fn plain_choice<colors, words>(allowed: [Renaming], position: Position<colors, words>) -> Int {
  images = allowed.map(renaming => renaming.of_position(position))
  prints = images.map(image => plain_fingerprint(image, allowed[0].cells.size))
  least = prints.min()
  var best = prints.find_where(print => print == least) else panic("one of them is the least")
  for at, image in images {
    if prints[at] == least and image.bits > images[best].bits { best = at }
  }

  best
}

// With has_twins, the first color and the last may trade places.
fn check_board<colors, words>(edit rng: Rng, board: Board, has_twins: Bool = false) {
  var described = copy board
  if has_twins { described.interchange([0, colors - 1]) }
  symmetries = Symmetries<colors, words>.new(described)
  var allowed = List<Renaming>()
  for transform in symmetries.transforms() {
    var renaming = samples.renaming_of(symmetries, transform)
    allowed.push(renaming)
    if has_twins {
      renaming.colors.swap(0, colors - 1)
      allowed.push(renaming)
    }
  }

  positions = positions_to_try<colors, words>(edit rng, board.cell_count)
  check_positions(edit rng, described, symmetries, allowed, positions)
}

// Returns the plain version's renaming. Twins that stand alike may trade places without changing
// the image, so if `allowed` doesn't list their trades in the package's order, any such trade will
// do.
fn expected_renaming<colors, words>(
  allowed: [Renaming],
  position: Position<colors, words>,
  used: Renaming,
  is_in_order: Bool,
) -> Renaming {
  plain = allowed[plain_choice(allowed, position)]
  is_a_trade_away = used.cells == plain.cells
    and allowed.has(used)
    and used.of_position(position) == plain.of_position(position)
  if is_a_trade_away and not is_in_order { used } else { plain }
}

// Takes all of the board's symmetries.
pub fn check_positions<colors, words>(
  edit rng: Rng,
  described: Board,
  symmetries: Symmetries<colors, words>,
  allowed: [Renaming],
  positions: [Position<colors, words>],
  is_in_order: Bool = true,
) {
  for position in positions {
    reduced = symmetries.reduce(position)
    used = samples.renaming_of(symmetries, reduced.transform)
    renaming = expected_renaming(allowed, position, used, is_in_order)
    expect reduced.representative == renaming.of_position(position)
    expect symmetries.restore(reduced.transform, reduced.representative) == position
    expect model.allows(described, renaming)
    expect symmetries.reduce(reduced.representative).transform == symmetries.transforms()[0]

    moves = moves_to_try(edit rng, described.cell_count, colors)
    expect symmetries.distinct_moves(position, moves)
      == model.distinct_moves(allowed, position, moves)
    for move in moves {
      expect symmetries.apply_to_move(reduced.transform, move) == renaming.of_move(move)
      expect symmetries.restore_move(reduced.transform, renaming.of_move(move)) == move
    }

    for mover in [0, colors - 1] {
      putting_first = model.putting_first(described, allowed, mover)
      check_mover(symmetries, putting_first, position, mover, is_in_order)
      expect symmetries.distinct_moves(position, moves, mover)
        == model.distinct_moves(model.keeping_mover(described, allowed, mover), position, moves)
    }
  }
}

// A mover's representative is chosen in the same way, by the renamings that put it first.
fn check_mover<colors, words>(
  symmetries: Symmetries<colors, words>,
  allowed: [Renaming],
  position: Position<colors, words>,
  mover: Int,
  is_in_order: Bool,
) {
  if allowed.is_empty() {
    expect symmetries.reduce_for_mover(position, mover) fails NeverFirst { mover }
    return
  }

  reduced = symmetries.reduce_for_mover(position, mover)
  used = samples.renaming_of(symmetries, reduced.transform)
  renaming = expected_renaming(allowed, position, used, is_in_order)
  expect reduced.representative == renaming.of_position(position)
  expect used == renaming
  expect symmetries.reduce_for_mover(reduced.representative, 0).transform
    == symmetries.transforms()[0]
}

// These are the start of a game, its middle, a full board, and two positions with spare bits.
fn positions_to_try<colors, words>(
  edit rng: Rng,
  cell_count: Size,
) -> List<Position<colors, words>> {
  var positions = List<Position<colors, words>>(), game = Position<colors, words> {}
  var full = Position<colors, words> {}, with_turn = Position<colors, words> {}
  for turn, cell in samples.shuffled(edit rng, cell_count) {
    if turn < 3 or turn == cell_count / 2 { positions.push(game) }
    game.add(turn % colors, cell)
    full.add(colors - 1, cell)
  }

  with_turn.add(rng.below(colors), 64 * words - 1)
  positions.extend([full, with_turn, samples.random_bits<colors, words>(edit rng)])
  positions
}

// Lists placements in order, as a solver would, and sometimes adds a few other moves.
fn moves_to_try(edit rng: Rng, cell_count: Size, colors: Size) -> List<Move> {
  color = rng.below(colors)
  cells = samples.shuffled(edit rng, cell_count).first_items(12).sorted()
  var moves = cells.map(cell => Move { color, to: cell })
  if rng.chance(0.5) {
    for _ in 0..3 {
      repeat = moves[rng.below(moves.size)]
      move = if rng.chance(0.3) {
        repeat
      } else {
        samples.random_move(edit rng, cell_count, colors)
      }

      moves.insert(rng.below(moves.size + 1), move)
    }
  }

  moves
}

test "the usual boards get the plain version's answers" {
  set_time_limit(120s)

  var rng = random.new(1)
  match each(0..6) {
    0 => check_board<2, 1>(edit rng, Board.grid(8, 8))
    1 => check_board<2, 2>(edit rng, samples.hex(11))
    2 => check_board<2, 6>(edit rng, Board.grid(19, 19))
    3 => check_board<2, 1>(edit rng, Board.ring(24))
    4 => check_board<2, 1>(edit rng, Board.torus(8, 8), has_twins: true)
    else => check_board<2, 6>(edit rng, Board.torus(19, 19))
  }
}

test "boards of any shape and numbering get the plain version's answers" (seed: u64) {
  set_time_limit(120s)

  var rng = random.new(seed)
  (width, height) = (1 + rng.below(10), 1 + rng.below(10))
  var board = match rng.below(4) {
    0 => Board.grid(width, height)
    1 => Board.torus(width, height)
    2 => Board.ring(width * height)
    else => samples.one_way_ring(width * height)
  }

  if rng.chance(0.2) {
    cells = samples.shuffled(edit rng, board.cell_count)
    board.links = board.links.map(link => model.moved_link(link, cells))
  }

  has_twins = rng.chance(0.5)
  if board.cell_count <= 64 {
    check_board<2, 1>(edit rng, board, has_twins)
  } else {
    check_board<2, 2>(edit rng, board, has_twins)
  }
}

test "boards of many words get the plain version's answers" {
  set_time_limit(120s)

  var rng = random.new(1)
  match each(0..4) {
    0 => check_board<2, 3>(edit rng, Board.torus(5, 5))
    1 => check_board<2, 4>(edit rng, Board.grid(16, 16), has_twins: true)
    2 => check_board<2, 11>(edit rng, Board.grid(26, 26))
    else => check_board<2, 11>(edit rng, samples.one_way_ring(650))
  }
}

test "games of three or more colors get the plain version's answers" {
  set_time_limit(120s)

  var rng = random.new(1)
  match each(0..11) {
    0 => check_board<3, 1>(edit rng, Board.torus(4, 12))
    1 => check_board<3, 2>(edit rng, Board.torus(4, 18))
    2 => check_board<5, 1>(edit rng, Board.torus(8, 8), has_twins: true)
    3 => check_board<4, 3>(edit rng, Board.torus(9, 16))
    4 => check_board<3, 6>(edit rng, Board.grid(19, 19), has_twins: true)
    5 => check_board<5, 4>(edit rng, Board.grid(16, 16))
    6 => check_board<3, 1>(edit rng, Board.torus(5, 7))
    7 => check_board<9, 1>(edit rng, Board.ring(12), has_twins: true)
    8 => check_board<4, 1>(edit rng, Board.ring(30))
    9 => check_board<3, 1>(edit rng, Board.ring(64))
    else => check_board<3, 3>(edit rng, Board.ring(136), has_twins: true)
  }
}

// Each cell belongs to the next of some interchangeable colors.
pub fn with_alternating_owners(board: Board, color_count: Size) -> Board {
  var owned = copy board
  for cell in 0..board.cell_count { owned.mark(cell, owner: cell % color_count) }
  owned.interchange(List.filled_by(color_count, color => color))
  owned
}

test "a board that slides takes its colors along with their squares" {
  set_time_limit(120s)

  var rng = random.new(1)
  match each(0..4) {
    0 => check_board<2, 3>(edit rng, with_alternating_owners(Board.ring(136), 2))
    1 => check_board<4, 3>(edit rng, with_alternating_owners(Board.ring(136), 4))
    2 => check_board<3, 3>(edit rng, with_alternating_owners(samples.one_way_ring(150), 3))
    else => check_board<4, 1>(edit rng, with_alternating_owners(Board.torus(4, 12), 4))
  }
}

test "squares whose interchangeable owners alternate cost a board no symmetry" {
  expect Symmetries<2, 3>.new(with_alternating_owners(Board.ring(136), 2)).transforms().size
    == 2 * 136
  expect Symmetries<4, 1>.new(with_alternating_owners(Board.torus(4, 12), 4)).transforms().size
    == 4 * 48
}
