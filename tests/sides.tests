import random
import symmetry { Board, Position, Problem, Symmetries }

import ./checks { check_orbit, count_forms, refusal }
import ./model { Renaming }
import ./samples { placed, square }

test "faulty sides are refused, each with its reason" {
  expect refusal<4>(square(sides: [[0, 1], [2, 3]])) is none
  expect refusal<4>(square(sides: [[0, 1], [2]])) == Problem.uneven_sides(2, 1)
  expect refusal<4>(square(sides: [[0, 1], [1, 2]])) == Problem.color_twice_in_sides(1)
  expect refusal<4>(square(sides: [[0, 1], [0, 1]])) == Problem.color_twice_in_sides(0)
  expect refusal<4>(square(sides: [[3, 3]])) == Problem.color_twice_in_sides(3)
  expect refusal<4>(square(sides: [[], []])) == Problem.empty_side(0)
  expect refusal<4>(square(sides: [[0, 1], []])) == Problem.empty_side(1)
  expect refusal<4>(square(sides: [[0, 1], [2, 4]])) == Problem.no_such_color(4)
  expect refusal<4>(square(sides: [[-1]])) == Problem.no_such_color(-1)
  expect refusal<4>(Board { ..square(sides: [[0, 1], [2, 3]]), interchangeable: [[0, 2]] })
    == Problem.interchangeable_side_color(0)
  expect refusal<4>(Board { ..square(sides: [[0, 1]]), interchangeable: [[2, 3], [1]] })
    == Problem.interchangeable_side_color(1)
}

test "sides trade places whole, where interchangeable pairs trade separately" {
  set_time_limit(120s)

  board = square(sides: [[0, 1], [2, 3]])
  expect Symmetries<4, 1>.new(board).transforms().size == 8
  expect count_forms<4>(board) == 126_261
  expect count_forms<4>(Board { ..Board.grid(3, 3), interchangeable: [[0, 2], [1, 3]] }) == 65_331
}

test "a checkers board is turned round as the sides trade places, and the turn goes along" {
  checkers = Symmetries<4, 1>.new(samples.checkers())
  [_, rotation] = checkers.transforms() else panic("it has two transforms")
  expect every cell in 0..32 { checkers.apply_to_cell(rotation, cell) == 31 - cell }
  expect [0, 1, 2, 3].map(color => checkers.apply_to_color(rotation, color)) == [2, 3, 0, 1]

  position = placed<4>([(0, 0), (1, 5), (0, 32)])
  other = placed<4>([(2, 31), (3, 26), (2, 32)])
  expect checkers.apply(rotation, position) == other
  expect checkers.representative(position) == checkers.representative(other)
  expect checkers.representative(position)
    != checkers.representative(placed([(2, 31), (3, 26), (0, 32)]))
}

test "sides take their homes along, and a neutral piece keeps its color" {
  symmetries = Symmetries<7, 1>.new(samples.ring_with_homes())
  expect symmetries.transforms().size == 6

  representative = symmetries.representative(placed([(1, 1), (6, 0)]))
  pieces = List.filled_by(42, n => (n / 6, n % 6))
  forms = pieces
    .flat_map(first => pieces.filter(second => first < second).map(second => [first, second]))
    .filter(pair => symmetries.representative(placed(pair)) == representative)
  expect forms == [
    [(1, 1), (6, 0)],
    [(1, 5), (6, 0)],
    [(3, 1), (6, 2)],
    [(3, 3), (6, 2)],
    [(5, 3), (6, 4)],
    [(5, 5), (6, 4)],
  ]
}

test "with sides, positions share a representative exactly when they're symmetric" (seed: u64) {
  var rng = random.new(seed)
  board = samples.random_board_with_sides(edit rng, 4, 6)
  symmetries = Symmetries<6, 1>.new(board)
  allowed = model.all_symmetries(board, 6)
  expect symmetries.transforms().size == Set.of(allowed.map(renaming => renaming.cells)).size
  for spare_bits in [0, 2] {
    position = samples.random_position<6, 1>(edit rng, board.cell_count + spare_bits)
    check_orbit(board, symmetries, allowed, position)
  }
}

test "the order of the sides, and of their kinds, doesn't change the representatives" (seed: u64) {
  var rng = random.new(seed)
  board = samples.random_board_with_sides(edit rng, 5, 9)
  kinds = samples.shuffled(edit rng, board.sides[0].size)
  var reordered = Board { ..board, sides: board.sides.map(side => kinds.map(kind => side[kind])) }
  rng.shuffle(edit reordered.sides)
  position = samples.random_position<9, 1>(edit rng, board.cell_count)
  expect Symmetries<9, 1>.new(board).representative(position)
    == Symmetries<9, 1>.new(reordered).representative(position)
}

test "a lone side changes nothing" (seed: u64) {
  var rng = random.new(seed)
  board = samples.random_board(edit rng, 5, 3)
  position = samples.random_position<5, 1>(edit rng, board.cell_count)
  expect Symmetries<5, 1>.new(Board { ..board, sides: [[4, 3]] }).reduce(position)
    == Symmetries<5, 1>.new(board).reduce(position)
}

test "four sides with scattered colors trade places on large boards, and on those that slide" {
  set_time_limit(120s)

  var rng = random.new(1)
  sides: List<List<Int>> = [[7, 0], [1, 6], [5, 3], [2, 8]]
  board = Board { ..each(Board.grid(10, 10), samples.one_way_ring(136), Board.torus(5, 5)), sides }
  symmetries = Symmetries<9, 3>.new(board)
  shuffles = samples.shuffles_of(symmetries)
  expect shuffles.all(renaming => model.allows(board, renaming))
  allowed = model.with_trades(shuffles, sides)
  expect allowed.size == 24 * Symmetries<1, 3>.new(Board { ..board, sides: [] }).transforms().size

  // The sides tie in the kind that's compared first, so the other has to decide.
  var position = Position<9, 3> {}
  for color in [7, 1, 5, 2, 4] { position.add(color, rng.below(board.cell_count)) }
  check_orbit(board, symmetries, allowed, position)
  position.add(6, 191)
  position.add(3, 0)
  check_orbit(board, symmetries, allowed, position)
}

test "twenty sides don't need 20! symmetries" {
  var rng = random.new(1), board = Board.grid(8, 8)
  for side in 0..20 { board.add_side([side, 20 + side]) }
  symmetries = Symmetries<40, 1>.new(board)
  position = samples.random_bits<40, 1>(edit rng)
  order = samples.shuffled(edit rng, 20)
  image =
    Renaming { cells: [], colors: order + order.map(side => Size(20 + side)) }.of_position(position)
  reduced = symmetries.reduce(image)
  expect reduced.representative == symmetries.representative(position)
  expect symmetries.restore(reduced.transform, reduced.representative) == image
}
