// The guide's advice on the order of turns.

import random
import symmetry { Board, Move, Position, Symmetries }

import ./checks { form }
import ./model { Renaming }
import ./samples { placed, square }

// Describes the order of turns as README.md says to. It takes a color of each player.
fn with_turns(board: Board, order: [Int]) -> Board {
  var described = copy board
  first = board.cell_count
  described.cell_count += order.size
  for at, color in order {
    described.link_one_way(first + at, first + (at + 1) % order.size, kind: 1, owner: color)
  }

  described
}

fn three_in_a_row() -> Board { Board { ..Board.grid(4, 4), interchangeable: [[0, 1, 2]] } }

// Color 0 is to move, and only cell 10 stops color 1 from winning.
fn kept_cells(board: Board, has_spare_bit: Bool) -> List<Int> {
  var position = placed<3>([(0, 4), (0, 7), (1, 2), (1, 6), (2, 1), (2, 5)])
  if has_spare_bit { position.add(0, board.cell_count) }
  moves = [0, 3, 8, 9, 10, 11, 12, 13, 14, 15].map(to => Move { color: 0, to })
  mover: Int? = if has_spare_bit { none } else { 0 }
  Symmetries<3, 1>.new(board).distinct_moves(position, moves, mover).filter_map(move => move.to)
}

test "interchangeable players trade places in any order, if no more is said" {
  expect kept_cells(three_in_a_row(), each(true, false)) == [0, 8, 9, 12, 13]
}

test "with the order of turns, the move that blocks the next player is kept" {
  expect kept_cells(with_turns(three_in_a_row(), [0, 1, 2]), each(true, false))
    == [0, 3, 8, 9, 10, 11, 12, 13, 14, 15]
}

test "with the order of turns, the next player's piece isn't the last player's" {
  symmetries = Symmetries<3, 1>.new(with_turns(three_in_a_row(), [0, 1, 2]))
  expect form(symmetries, [(1, 0)], 0) == form(symmetries, [(2, 0)], 1)
  expect form(symmetries, [(1, 0)], 0) != form(symmetries, [(2, 0)], 0)
}

// Whether each player is still followed by the same one, once both have been renamed.
fn keeps_order(renaming: Renaming, order: [Int]) -> Bool {
  images = order.map(color => Int(renaming.colors[color]))
  every at, image in images {
    order.find(image) is some(place)
      and order[(place + 1) % order.size] == images[(at + 1) % order.size]
  }
}

test "any players in any order keep just the symmetries that keep their order" (seed: u64) {
  set_time_limit(120s)

  var rng = random.new(seed)
  var board = if rng.chance(0.5) { Board.grid(2, 2) } else { samples.one_way_ring(3) }
  (kind_count, colors) = (1 + rng.below(2), samples.shuffled(edit rng, 6).map(color => Int(color)))
  players = colors.chunks(kind_count).list().first_items(2 + rng.below(4)).map(it => copy it)
  order = players.map(player => player[0])
  if kind_count == 1 { board.interchange(order) } else { board.sides = copy players }
  if rng.chance(0.3) {
    for at, color in order { board.mark(at % board.cell_count, owner: color) }
  }

  symmetries = Symmetries<6, 1>.new(with_turns(board, order))
  swaps = model.all_symmetries(board, 6)
  allowed = swaps.filter(renaming => keeps_order(renaming, order))
  var position = Position<6, 1> {}
  for _ in 0..rng.below(4) { position.add(rng.below(6), rng.below(board.cell_count)) }
  orbit = Set.of(allowed.map(renaming => renaming.of_position(position)))
  for image in Set.of(swaps.map(renaming => renaming.of_position(position))) {
    expect (symmetries.representative(image) == symmetries.representative(position))
      == orbit.has(image)
  }

  mover = order[rng.below(order.size)]
  moves = List.filled_by(6 * board.cell_count, at => Move { color: at % 6, to: at / 6 })
  expect symmetries.distinct_moves(position, moves, mover)
    == model.distinct_moves(model.keeping_mover(board, allowed, mover), position, moves)
}

test "two players or four only trade places by all moving round" {
  moves = List.filled_by(4, color => Move { color, to: 4 })
  two = Symmetries<4, 1>.new(with_turns(square([0, 1]), [0, 1]))
  expect two.transforms().size == 16
  expect two.distinct_moves(Position {}, moves).map(move => move.color) == [0, 2, 3]
  expect two.distinct_moves(Position {}, moves, mover: 0) == moves

  order: List<Int> = [0, 1, 2, 3]
  four = Symmetries<4, 1>.new(with_turns(square(order), order))
  expect four.transforms().size == 32
  expect four.distinct_moves(Position {}, moves) == moves[..1]
  expect four.distinct_moves(Position {}, moves, mover: 0) == moves
}
