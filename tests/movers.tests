// Reducing a position for the player to move.

import random { Rng }
import sim
import symmetry { Board, Move, NeverFirst, Position, Reduced, Symmetries }
import tasks

import ./checks { check_orbit, count_forms, form }
import ./model
import ./samples { placed, square }

test "in tic-tac-toe, the turn goes with the colors" {
  symmetries = Symmetries<2, 1>.new(square([0, 1]))
  expect form(symmetries, [(0, 0), (1, 4)], 0) == form(symmetries, [(1, 8), (0, 4)], 1)
  expect form(symmetries, [(0, 0), (1, 4)], 0) != form(symmetries, [(0, 0), (1, 4)], 1)
  expect count_forms<2>(square([0, 1]), movers: [0, 1]) == 2862
}

test "the mover becomes the first player on the empty board too" {
  symmetries = Symmetries<2, 1>.new(square([0, 1]))
  Reduced { representative, transform } = symmetries.reduce_for_mover(Position {}, 1)
  expect representative == Position {}
  expect symmetries.apply_to_color(transform, 1) == 0
  expect symmetries.restore_move(transform, Move { color: 0, to: 4 }) == Move { color: 1, to: 4 }
  expect symmetries.reduce_for_mover(Position {}, 0).transform == symmetries.transforms()[0]
}

test "a checkers board is turned round just when the second player is to move" {
  checkers = Symmetries<4, 1>.new(samples.checkers())
  (position, kind) = (placed<4>([(2, 5), (1, 20)]), each(0, 1))
  reduced = checkers.reduce_for_mover(position, 2 + kind)
  expect reduced.representative == placed([(0, 26), (3, 11)])
  expect checkers.restore_move(reduced.transform, Move { color: 0, from: 26, to: 30, promotion: 1 })
    == Move { color: 2, from: 5, to: 1, promotion: 3 }
  expect checkers.reduce_for_mover(position, kind)
    == Reduced { representative: position, transform: checkers.transforms()[0] }
}

test "a king-and-pawn table needs only White to move" {
  set_time_limit(120s)

  chess = Symmetries<12, 1>.new(samples.chess())
  var forms = Set<Position<12, 1>>(), count = 0
  for kings in 0..64 * 64 {
    (white, black) = (kings / 64, kings % 64)
    for cell in 8..=55 {
      if white == black or cell == white or cell == black { continue }
      for pawn in [0, 6] {
        count += 1
        for mover in [0, 6] {
          forms.add(form(chess, [(5, white), (11, black), (pawn, cell)], mover))
        }
      }
    }
  }

  expect (count, forms.size) == (374_976, 187_488)
}

test "a hex board is flipped to give the mover the first player's edges" {
  hex = Symmetries<2, 1>.new(samples.hex(3))
  representative = form(hex, [(0, 1)], 1)
  expect representative == placed([(1, 3)]) or representative == placed([(1, 5)])
  expect form(hex, [(1, 3)], 0) == representative and form(hex, [(1, 5)], 0) == representative
  expect count_forms<2>(samples.hex(3), movers: [0, 1]) == 9963
}

test "of three players, the two who wait may still trade places" {
  set_time_limit(120s)

  symmetries = Symmetries<3, 1>.new(square([0, 1, 2]))
  expect form(symmetries, [(2, 4)], 2) == placed([(0, 4)])
  waiting = form(symmetries, [(0, 4)], 2)
  expect waiting != placed([(0, 4)])
  expect form(symmetries, [(1, 4)], 2) == waiting and form(symmetries, [(2, 4)], 0) == waiting
  expect count_forms<3>(square([0, 1, 2]), movers: [0, 1, 2]) == 17_676
}

test "the mover gets the home of the side that has color 0, wherever that's listed" {
  board = samples.ring_with_homes()
  representative = form(Symmetries<7, 1>.new(board), [(1, 1), (6, 0)], 2)
  expect representative == placed([(3, 1), (6, 2)]) or representative == placed([(5, 5), (6, 4)])
  reversed = Symmetries<7, 1>.new(Board { ..board, sides: board.sides.reversed() })
  expect form(reversed, [(1, 1), (6, 0)], 2) == representative
}

test "a mover that doesn't exist causes a panic" {
  sim.allow_panics(1)
  symmetries = Symmetries<2, 1>.new(square([0, 1]))
  (position, mover) = (each(placed<2>([]), placed<2>([(0, 0), (1, 4)])), each(2, -1))
  expect tasks.isolated(() => symmetries.reduce_for_mover(position, mover)) fails tasks.StopReport {
    reason: :panic,
    ..,
  }
}

test "a mover that no symmetry turns into the first player is refused" {
  position = each(placed<7>([]), placed<7>([(1, 1), (6, 0)]))
  var unlike_homes = samples.ring_with_homes()
  unlike_homes.mark(4, 1, owner: 4)
  for (board, refused, accepted) in [
    (samples.ring_with_homes(), 6, 5),
    (unlike_homes, 5, 3),
    (square(), 1, 0),
    (square([1, 2]), 2, 0),
    (Board { ..Board.ring(6), sides: [[1, 2], [3, 4]] }, 1, 0),
  ] {
    symmetries = Symmetries<7, 1>.new(board)
    expect symmetries.reduce_for_mover(position, refused) fails NeverFirst { mover: refused }
    expect symmetries.reduce_for_mover(position, accepted) succeeds
  }

  expect "{NeverFirst { mover: 6 }}" == "no symmetry turns color 6 into the first player"
}

fn check_each_mover<colors>(edit rng: Rng, board: Board) {
  symmetries = Symmetries<colors, 1>.new(board)
  allowed = model.all_symmetries(board, colors)
  position = samples.random_position<colors, 1>(edit rng, board.cell_count + 2 * rng.below(2))
  for mover in 0..colors { check_orbit(board, symmetries, allowed, position, mover) }
}

test "positions and movers share a representative exactly when they're symmetric" (seed: u64) {
  set_time_limit(120s)

  var rng = random.new(seed)
  board = samples.random_board(edit rng, 5, 4)
  check_each_mover<4>(edit rng, board)
  with_sides = samples.random_board_with_sides(edit rng, 4, 6)
  check_each_mover<6>(edit rng, with_sides)
}

test "a mover may need both a shuffle and a trade of twins to become first" (seed: u64) {
  var rng = random.new(seed), board = Board.grid(3, 1)
  for color in [0, 3] { board.mark(0, owner: color) }
  for color in [1, 2] { board.mark(2, owner: color) }
  board.interchange([0, 1, 2, 3])
  check_each_mover<4>(edit rng, board)
}

fn form_if_any(board: Board, position: Position<9, 1>, mover: Int) -> Position<9, 1>? {
  symmetries = Symmetries<9, 1>.new(board)
  reduced = symmetries.reduce_for_mover(position, mover) catch _ { return none }
  reduced.representative
}

test "the order of a description doesn't change a mover's representative" (seed: u64) {
  var rng = random.new(seed)
  board = samples.random_board_with_sides(edit rng, 5, 9)
  kinds = samples.shuffled(edit rng, board.sides[0].size)
  var reordered = Board { ..board, sides: board.sides.map(side => kinds.map(kind => side[kind])) }
  rng.shuffle(edit reordered.sides)
  rng.shuffle(edit reordered.links)
  rng.shuffle(edit reordered.specials)
  rng.shuffle(edit reordered.interchangeable)
  position = samples.random_position<9, 1>(edit rng, board.cell_count)
  for mover in 0..9 {
    expect form_if_any(board, position, mover) == form_if_any(reordered, position, mover)
  }
}

test "a lone side is one player" {
  symmetries = Symmetries<3, 1>.new(square(sides: [[0, 1]]))
  position = placed<3>([(0, 1), (1, 0)])
  expect symmetries.reduce_for_mover(position, each(0, 1)).representative
    == symmetries.reduce(position).representative
  expect symmetries.reduce_for_mover(position, 2) fails NeverFirst { mover: 2 }
}
