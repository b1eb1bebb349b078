// The helpers that several files of tests share. Their boards are in samples.tests.

import random { Rng }
import symmetry { Board, NeverFirst, Position, Problem, Reduced, Symmetries }

import ./model { Renaming }
import ./samples { placed }

pub fn refusal<colors>(board: Board) -> Problem? {
  _ = Symmetries<colors, 1>.new(board) catch problem { return problem }
  none
}

pub fn transform_count(board: Board) -> Int { Symmetries<2, 1>.new(board).transforms().size }

// Reduces for the mover, if there is one.
fn reduce_for<colors, words>(
  symmetries: Symmetries<colors, words>,
  position: Position<colors, words>,
  mover: Int?,
) -> Reduced<colors, words> {
  color = mover else return symmetries.reduce(position)
  symmetries.reduce_for_mover(position, color)
}

// Returns a mover's representative. It takes each piece's color and cell.
pub fn form<colors>(
  symmetries: Symmetries<colors, 1>,
  pieces: [(Int, Int)],
  mover: Int,
) -> Position<colors, 1> {
  symmetries.reduce_for_mover(placed(pieces), mover).representative
}

// Counts the representatives of all the ways to leave each cell empty or give it one color, with
// each of these movers.
pub fn count_forms<colors>(board: Board, movers: List<Int?> = [none]) -> Int {
  symmetries = Symmetries<colors, 1>.new(board)
  var forms = Set<Position<colors, 1>>()
  for number in 0..(colors + 1).pow(board.cell_count) {
    position = samples.numbered<colors>(number, board.cell_count)
    for mover in movers {
      forms.add(reduce_for(symmetries, position, mover).representative)
    }
  }

  forms.size
}

// All of the images of a position and any mover get one representative. It's one of those images,
// with the first player to move, so nothing that isn't an image can get it.
pub fn check_orbit<colors, words>(
  board: Board,
  symmetries: Symmetries<colors, words>,
  allowed: [Renaming],
  position: Position<colors, words>,
  mover: Int? = none,
) {
  wanted = model.putting_first(board, allowed, mover)
  if mover is some(color) and wanted.is_empty() {
    expect symmetries.reduce_for_mover(position, color) fails NeverFirst { mover: color }
    return
  }

  Reduced { representative, transform } = reduce_for(symmetries, position, mover)
  used = samples.renaming_of(symmetries, transform)
  expect wanted.has(used) and used.of_position(position) == representative
  unchanged = Reduced { representative, transform: symmetries.transforms()[0] }
  first_player = model.player_of(board, 0)
  if mover is none {
    expect symmetries.representative(position) == representative
    expect symmetries.reduce(representative) == unchanged
  } else {
    for color in first_player {
      expect symmetries.reduce_for_mover(representative, color) == unchanged
    }
  }

  orbit = Set.of(
    allowed.map(
      renaming => (renaming.of_position(position), mover.map(color => Int(renaming.colors[color])))
    )
  )
  for (image, image_mover) in orbit {
    reduced = reduce_for(symmetries, image, image_mover)
    expect reduced.representative == representative
    expect symmetries.apply(reduced.transform, image) == representative
    expect symmetries.restore(reduced.transform, representative) == image
    if image_mover is some(color) {
      expect first_player.has(symmetries.apply_to_color(reduced.transform, color))
    }
  }
}

// Compares the package with the plain version of how a representative is chosen. The twins are the
// board's players that may trade places while no cell moves, and they all have to be alike.
pub fn check_positions<colors, words>(
  edit rng: Rng,
  board: Board,
  twins: [List<Int>],
  positions: [Position<colors, words>],
) {
  symmetries = Symmetries<colors, words>.new(board)
  shuffles = samples.shuffles_of(symmetries)
  in_order = twins.sorted_by(twin => twin.min() else panic("a player has a color"))
  allowed = model.with_trades(shuffles, in_order)
  for position in positions {
    reduced = symmetries.reduce(position)
    renaming = allowed[model.plain_choice(allowed, position)]
    expect reduced.representative == renaming.of_position(position)
    expect symmetries.restore(reduced.transform, reduced.representative) == position
    expect model.allows(board, renaming)
    expect symmetries.reduce(reduced.representative).transform == symmetries.transforms()[0]

    moves = samples.moves_to_try(edit rng, board.cell_count, colors)
    expect symmetries.distinct_moves(position, moves)
      == model.distinct_moves(allowed, position, moves)
    for move in moves {
      expect symmetries.apply_to_move(reduced.transform, move) == renaming.of_move(move)
      expect symmetries.restore_move(reduced.transform, renaming.of_move(move)) == move
    }

    for mover in [0, colors - 1] {
      expect symmetries.distinct_moves(position, moves, mover)
        == model.distinct_moves(model.keeping_mover(board, allowed, mover), position, moves)
    }
  }

  for mover in [0, colors - 1] {
    traded = model.with_trades(shuffles.map(it => it.then_put_first(in_order, mover)), in_order)
    wanted = model.putting_first(board, traded, mover)
    for position in positions { check_mover(symmetries, wanted, position, mover) }
  }
}

// A mover's representative is chosen in the same way, by the renamings that put it first.
fn check_mover<colors, words>(
  symmetries: Symmetries<colors, words>,
  allowed: [Renaming],
  position: Position<colors, words>,
  mover: Int,
) {
  if allowed.is_empty() {
    expect symmetries.reduce_for_mover(position, mover) fails NeverFirst { mover }
    return
  }

  reduced = symmetries.reduce_for_mover(position, mover)
  renaming = allowed[model.plain_choice(allowed, position)]
  expect reduced.representative == renaming.of_position(position)
  expect samples.renaming_of(symmetries, reduced.transform) == renaming
  expect symmetries.reduce_for_mover(reduced.representative, 0).transform
    == symmetries.transforms()[0]
}
