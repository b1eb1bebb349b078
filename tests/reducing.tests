// Reducing a position with no mover.

import random { Rng }
import symmetry { Board, Move, Position, Symmetries }

import ./checks { check_orbit, count_forms }
import ./model { Renaming }
import ./samples { placed, square }

test "positions share a representative exactly when they're symmetric" (seed: u64) {
  var rng = random.new(seed)
  board = samples.random_board(edit rng, 5, 4)
  symmetries = Symmetries<4, 1>.new(board)
  allowed = model.all_symmetries(board, 4)
  check_orbit(board, symmetries, allowed, samples.random_position<4, 1>(edit rng, board.cell_count))
  check_orbit(
    board,
    symmetries,
    allowed,
    samples.random_position<4, 1>(edit rng, board.cell_count + 2),
  )
}

// Lists the rotations and mirror images of a square by their formulas, with each of these shifts.
fn square_symmetries(side: Size, shifts: Size, color_orders: [List<Size>]) -> List<Renaming> {
  var found = List<Renaming>()
  for shift in 0..shifts {
    for flips in 0..8 {
      cells: List<Size> = List.filled_by(side * side, cell => {
        var x = (cell + shift) % side, y = (cell / side + shift / side) % side
        if (flips & 1) != 0 { x = side - 1 - x }
        if (flips & 2) != 0 { y = side - 1 - y }
        if (flips & 4) != 0 { x * side + y } else { y * side + x }
      })

      for colors in color_orders { found.push(Renaming { cells, colors }) }
    }
  }

  found
}

fn check_square<words>(side: Size, is_torus: Bool, swaps_colors: Bool) {
  var rng = random.new(side)
  var board = if is_torus { Board.torus(side, side) } else { Board.grid(side, side) }
  var color_orders: List<List<Size>> = [[0, 1]]
  if swaps_colors {
    board.interchange([0, 1])
    color_orders.push([1, 0])
  }

  symmetries = Symmetries<2, words>.new(board)
  allowed = square_symmetries(side, if is_torus { side * side } else { 1 }, color_orders)
  for _ in 0..4 {
    position = samples.random_position<2, words>(edit rng, board.cell_count)
    check_orbit(board, symmetries, allowed, position)
    check_orbit(board, symmetries, allowed, made_symmetric(edit rng, allowed, position))
  }
}

// Returns a position that one of the symmetries leaves alone, so that several of its images tie.
fn made_symmetric<words>(
  edit rng: Rng,
  allowed: [Renaming],
  position: Position<2, words>,
) -> Position<2, words> {
  renaming = allowed[rng.below(allowed.size)]
  var union = position, image = renaming.of_position(position)
  while image != position {
    for color in 0..2 {
      for word in 0..words { union.bits[color][word] |= image.bits[color][word] }
    }

    image = renaming.of_position(image)
  }

  union
}

test "squares and toruses of real sizes agree with their formulas" {
  swaps_colors = each(false, true)
  match each(0..5) {
    0 => check_square<1>(8, false, swaps_colors)
    1 => check_square<6>(19, false, swaps_colors)
    2 => check_square<1>(5, true, swaps_colors)
    3 => check_square<1>(8, true, swaps_colors)
    else => check_square<2>(9, true, swaps_colors)
  }
}

test "the numbers of forms are those that Burnside's lemma gives" {
  expect count_forms<2>(Board { cell_count: 0 }) == 1
  expect count_forms<2>(Board.grid(3, 3)) == 2862
  expect count_forms<1>(Board.grid(4, 4)) == 8548
  expect count_forms<1>(Board.ring(12)) == 224            // Bracelets, which may be turned over.
  expect count_forms<1>(samples.one_way_ring(12)) == 352  // Necklaces, which may not.
}

test "a position isn't its mirror image where the links go one way" {
  left = Position<1, 1> { bits: [[0b001011]] }
  right = Position<1, 1> { bits: [[0b110100]] }
  two_way = Symmetries<1, 1>.new(Board.ring(6))
  one_way = Symmetries<1, 1>.new(samples.one_way_ring(6))
  expect two_way.representative(left) == two_way.representative(right)
  expect one_way.representative(left) != one_way.representative(right)
}

test "thirty interchangeable colors don't need 30! symmetries" {
  var rng = random.new(1), board = Board.grid(9, 9)
  board.interchange(List.filled_by(30, color => color))
  symmetries = Symmetries<30, 2>.new(board)
  orders = List.filled_by(5, _ => samples.shuffled(edit rng, 30))
  position = samples.random_position<30, 2>(edit rng, 81)
  for renaming in square_symmetries(9, 1, orders) {
    image = renaming.of_position(position)
    reduced = symmetries.reduce(image)
    expect reduced.representative == symmetries.representative(position)
    expect symmetries.restore(reduced.transform, reduced.representative) == image
  }
}

test "two sets of twin colors trade places along with their squares" (seed: u64) {
  var rng = random.new(seed), board = Board.grid(3, 1)
  for color in [0, 3] { board.mark(0, owner: color) }
  for color in [1, 2] { board.mark(2, owner: color) }
  board.interchange([0, 1, 2, 3])
  position = samples.random_position<4, 1>(edit rng, 3)
  check_orbit(board, Symmetries<4, 1>.new(board), model.all_symmetries(board, 4), position)
}

test "the order of a description doesn't change the representatives" (seed: u64) {
  var rng = random.new(seed)
  board = samples.random_board(edit rng, 6, 3)
  var reordered = Board { ..board, links: board.links + board.links.first_items(3) }
  rng.shuffle(edit reordered.links)
  rng.shuffle(edit reordered.specials)
  rng.shuffle(edit reordered.interchangeable)
  position = samples.random_position<3, 1>(edit rng, board.cell_count)
  expect Symmetries<3, 1>.new(board).representative(position)
    == Symmetries<3, 1>.new(reordered).representative(position)
}

test "a position that a slide leaves alone has one representative, and fewer choices" {
  var rng = random.new(each(1..=3)), position = Position<2, 1> {}
  for edit bitboard in position.bits { bitboard[0] = (rng.next() >> 32) * 0x1_0000_0001 }
  board = Board.torus(8, 8)
  symmetries = Symmetries<2, 1>.new(board)
  check_orbit(board, symmetries, square_symmetries(8, 64, [[0, 1]]), position)
  moves = List.filled_by(64, cell => Move { color: 0, to: cell })
  expect symmetries.distinct_moves(position, moves) == moves[..32]
}

test "eight unlinked cells may be put in any of their 40,320 orders" {
  set_time_limit(120s)

  var rng = random.new(1)
  symmetries = Symmetries<4, 1>.new(Board { cell_count: 8 })
  expect symmetries.transforms().size == 40_320

  // So many fingerprints often tie, so it takes several positions for one shuffle to win outright.
  for _ in 0..20 {
    position = samples.random_bits<4, 1>(edit rng)
    for _ in 0..3 {
      image = Renaming { cells: samples.shuffled(edit rng, 8), colors: [0, 1, 2, 3] }.of_position(
        position
      )
      expect symmetries.representative(image) == symmetries.representative(position)
    }
  }
}

test "a board may be flipped if the owners of its opposed steps trade places" {
  var board = samples.opposed_steps(3, 0, 1)
  expect Symmetries<2, 1>.new(board).transforms().size == 2

  board.interchange([0, 1])
  symmetries = Symmetries<2, 1>.new(board)
  expect symmetries.transforms().size == 4
  expect count_forms<2>(board) == 5130

  pieces = [0, 1].flat_map(color => List.filled_by(9, cell => (color, Int(cell))))
  corner = symmetries.representative(placed([(0, 0)]))
  expect pieces.filter(piece => symmetries.representative(placed([piece])) == corner)
    == [(0, 0), (0, 2), (1, 6), (1, 8)]
}

test "sides trade places whole, where interchangeable pairs trade separately" {
  set_time_limit(120s)

  board = square(sides: [[0, 1], [2, 3]])
  expect Symmetries<4, 1>.new(board).transforms().size == 8
  expect count_forms<4>(board) == 126_261
  expect count_forms<4>(Board { ..Board.grid(3, 3), interchangeable: [[0, 2], [1, 3]] }) == 65_331
}

test "a checkers board is turned round as the sides trade places, and the turn goes along" {
  checkers = Symmetries<4, 1>.new(samples.checkers())
  [_, rotation] = checkers.transforms() else panic("it has two transforms")
  expect every cell in 0..32 { checkers.apply_to_cell(rotation, cell) == 31 - cell }
  expect [0, 1, 2, 3].map(color => checkers.apply_to_color(rotation, color)) == [2, 3, 0, 1]

  position = placed<4>([(0, 0), (1, 5), (0, 32)])
  other = placed<4>([(2, 31), (3, 26), (2, 32)])
  expect checkers.apply(rotation, position) == other
  expect checkers.representative(position) == checkers.representative(other)
  expect checkers.representative(position)
    != checkers.representative(placed([(2, 31), (3, 26), (0, 32)]))
}

test "sides take their homes along, and a neutral piece keeps its color" {
  symmetries = Symmetries<7, 1>.new(samples.ring_with_homes())
  expect symmetries.transforms().size == 6

  representative = symmetries.representative(placed([(1, 1), (6, 0)]))
  pieces = List.filled_by(42, n => (n / 6, n % 6))
  forms = pieces
    .flat_map(first => pieces.filter(second => first < second).map(second => [first, second]))
    .filter(pair => symmetries.representative(placed(pair)) == representative)
  expect forms == [
    [(1, 1), (6, 0)],
    [(1, 5), (6, 0)],
    [(3, 1), (6, 2)],
    [(3, 3), (6, 2)],
    [(5, 3), (6, 4)],
    [(5, 5), (6, 4)],
  ]
}

test "with sides, positions share a representative exactly when they're symmetric" (seed: u64) {
  var rng = random.new(seed)
  board = samples.random_board_with_sides(edit rng, 4, 6)
  symmetries = Symmetries<6, 1>.new(board)
  allowed = model.all_symmetries(board, 6)
  expect symmetries.transforms().size == Set.of(allowed.map(renaming => renaming.cells)).size
  for spare_bits in [0, 2] {
    position = samples.random_position<6, 1>(edit rng, board.cell_count + spare_bits)
    check_orbit(board, symmetries, allowed, position)
  }
}

test "the order of the sides, and of their kinds, doesn't change the representatives" (seed: u64) {
  var rng = random.new(seed)
  board = samples.random_board_with_sides(edit rng, 5, 9)
  kinds = samples.shuffled(edit rng, board.sides[0].size)
  var reordered = Board { ..board, sides: board.sides.map(side => kinds.map(kind => side[kind])) }
  rng.shuffle(edit reordered.sides)
  position = samples.random_position<9, 1>(edit rng, board.cell_count)
  expect Symmetries<9, 1>.new(board).representative(position)
    == Symmetries<9, 1>.new(reordered).representative(position)
}

test "a lone side changes no symmetry" (seed: u64) {
  var rng = random.new(seed)
  board = samples.random_board(edit rng, 5, 3)
  position = samples.random_position<5, 1>(edit rng, board.cell_count)
  expect Symmetries<5, 1>.new(Board { ..board, sides: [[4, 3]] }).reduce(position)
    == Symmetries<5, 1>.new(board).reduce(position)
}

test "four sides with scattered colors trade places on large boards, and on those that slide" {
  set_time_limit(120s)

  var rng = random.new(1)
  sides: List<List<Int>> = [[7, 0], [1, 6], [5, 3], [2, 8]]
  board = Board { ..each(Board.grid(10, 10), samples.one_way_ring(136), Board.torus(5, 5)), sides }
  symmetries = Symmetries<9, 3>.new(board)
  shuffles = samples.shuffles_of(symmetries)
  expect shuffles.all(renaming => model.allows(board, renaming))
  allowed = model.with_trades(shuffles, sides)
  expect allowed.size == 24 * Symmetries<1, 3>.new(Board { ..board, sides: [] }).transforms().size

  // The sides tie in the kind that's compared first, so the other has to decide.
  var position = Position<9, 3> {}
  for color in [7, 1, 5, 2, 4] { position.add(color, rng.below(board.cell_count)) }
  check_orbit(board, symmetries, allowed, position)
  position.add(6, 191)
  position.add(3, 0)
  check_orbit(board, symmetries, allowed, position)
}

test "twenty sides don't need 20! symmetries" {
  var rng = random.new(1), board = Board.grid(8, 8)
  for side in 0..20 { board.add_side([side, 20 + side]) }
  symmetries = Symmetries<40, 1>.new(board)
  position = samples.random_bits<40, 1>(edit rng)
  order = samples.shuffled(edit rng, 20)
  image =
    Renaming { cells: [], colors: order + order.map(side => Size(20 + side)) }.of_position(position)
  reduced = symmetries.reduce(image)
  expect reduced.representative == symmetries.representative(position)
  expect symmetries.restore(reduced.transform, reduced.representative) == image
}
