// Compares the package with a plain version of how a representative is chosen, on boards that are
// too large for the model to find their symmetries. Callers save representatives, so the choice
// mustn't change, however it's computed.

import random { Rng }
import splitmix
import symmetry { Board, Move, Position, Symmetries }

import ./model { Renaming }
import ./samples

fn plain_fingerprint<words>(position: Position<2, words>, cell_count: Size) -> Int {
  var sum = 0
  for bitboard in position.bits {
    var hash = 0
    for word, bits in bitboard {
      var left = bits
      while left != 0 {
        cell = 64 * word + left.trailing_zeros()
        if cell < cell_count { hash ^= Int(splitmix.mix(u64(cell) + 1) % 65_536) }
        left &= left - 1
      }
    }

    sum += hash * (2 * hash + 1)
  }

  sum % 65_536
}

// Returns the place of the first renaming that gives the greatest of the images that have the least
// fingerprint.
fn plain_choice<words>(allowed: [Renaming], position: Position<2, words>) -> Int {
  images = allowed.map(renaming => renaming.of_position(position))
  prints = images.map(image => plain_fingerprint(image, allowed[0].cells.size))
  least = prints.min()
  var best = prints.find_where(print => print == least) else panic("one of them is the least")
  for at, image in images {
    if prints[at] == least and image.bits > images[best].bits { best = at }
  }

  best
}

fn check_board<words>(edit rng: Rng, board: Board, has_twins: Bool = false) {
  var described = copy board
  if has_twins { described.interchange([0, 1]) }
  symmetries = Symmetries<2, words>.new(described)
  allowed = symmetries.transforms().flat_map(transform => {
    cells = List.filled_by(board.cell_count, cell => symmetries.apply_to_cell(transform, cell))
    colors = List.filled_by(2, color => symmetries.apply_to_color(transform, color))
    var renamings: List<Renaming> = [Renaming { cells, colors }]
    if has_twins {
      renamings.push(Renaming { cells, colors: colors.reversed() })
    }

    renamings
  })

  for position in positions_to_try<words>(edit rng, board.cell_count) {
    renaming = allowed[plain_choice(allowed, position)]
    reduced = symmetries.reduce(position)
    expect reduced.representative == renaming.of_position(position)
    expect symmetries.restore(reduced.transform, reduced.representative) == position

    moves = moves_to_try(edit rng, board.cell_count)
    expect symmetries.distinct_moves(position, moves)
      == model.distinct_moves(allowed, position, moves)
    for move in moves {
      expect symmetries.apply_to_move(reduced.transform, move) == renaming.of_move(move)
      expect symmetries.restore_move(reduced.transform, renaming.of_move(move)) == move
    }
  }
}

// These are the start of a game, its middle, a full board, and two positions with spare bits.
fn positions_to_try<words>(edit rng: Rng, cell_count: Size) -> List<Position<2, words>> {
  var positions = List<Position<2, words>>(), game = Position<2, words> {}
  var full = Position<2, words> {}, with_turn = Position<2, words> {}
  for turn, cell in samples.shuffled(edit rng, cell_count) {
    if turn < 3 or turn == cell_count / 2 { positions.push(game) }
    game.add(turn % 2, cell)
    full.add(1, cell)
  }

  with_turn.add(rng.below(2), 64 * words - 1)
  positions.extend([full, with_turn, samples.random_bits<2, words>(edit rng)])
  positions
}

// Lists placements in order, as a solver would, and sometimes adds a few other moves.
fn moves_to_try(edit rng: Rng, cell_count: Size) -> List<Move> {
  color = rng.below(2)
  cells = samples.shuffled(edit rng, cell_count).first_items(12).sorted()
  var moves = cells.map(cell => Move { color, to: cell })
  if rng.chance(0.5) {
    for _ in 0..3 {
      repeat = moves[rng.below(moves.size)]
      move = if rng.chance(0.3) { repeat } else { samples.random_move(edit rng, cell_count, 2) }
      moves.insert(rng.below(moves.size + 1), move)
    }
  }

  moves
}

test "the usual boards get the plain version's answers" {
  set_time_limit(120s)

  var rng = random.new(1)
  match each(0..6) {
    0 => check_board<1>(edit rng, Board.grid(8, 8))
    1 => check_board<2>(edit rng, samples.hex(11))
    2 => check_board<6>(edit rng, Board.grid(19, 19))
    3 => check_board<1>(edit rng, Board.ring(24))
    4 => check_board<1>(edit rng, Board.torus(8, 8), has_twins: true)
    else => check_board<6>(edit rng, Board.torus(19, 19))
  }
}

test "boards of any shape and numbering get the plain version's answers" (seed: u64) {
  set_time_limit(120s)

  var rng = random.new(seed)
  (width, height) = (1 + rng.below(10), 1 + rng.below(10))
  var board = match rng.below(4) {
    0 => Board.grid(width, height)
    1 => Board.torus(width, height)
    2 => Board.ring(width * height)
    else => samples.one_way_ring(width * height)
  }

  if rng.chance(0.2) {
    cells = samples.shuffled(edit rng, board.cell_count)
    board.links = board.links.map(link => model.moved_link(link, cells))
  }

  has_twins = rng.chance(0.5)
  if board.cell_count <= 64 {
    check_board<1>(edit rng, board, has_twins)
  } else {
    check_board<2>(edit rng, board, has_twins)
  }
}

test "boards of many words get the plain version's answers" {
  set_time_limit(120s)

  var rng = random.new(1)
  match each(0..4) {
    0 => check_board<3>(edit rng, Board.torus(5, 5))
    1 => check_board<4>(edit rng, Board.grid(16, 16), has_twins: true)
    2 => check_board<11>(edit rng, Board.grid(26, 26))
    else => check_board<11>(edit rng, samples.one_way_ring(650))
  }
}
