import random { Rng }
import symmetry { Board, Move, Position, Symmetries }

import ./checks { check_orbit, count_forms }
import ./model { Renaming }
import ./samples

test "positions share a representative exactly when they're symmetric" (seed: u64) {
  var rng = random.new(seed)
  board = samples.random_board(edit rng, 5, 4)
  symmetries = Symmetries<4, 1>.new(board)
  allowed = model.all_symmetries(board, 4)
  check_orbit(board, symmetries, allowed, samples.random_position<4, 1>(edit rng, board.cell_count))
  check_orbit(
    board,
    symmetries,
    allowed,
    samples.random_position<4, 1>(edit rng, board.cell_count + 2),
  )
}

// Lists the rotations and mirror images of a square by their formulas, with each of these shifts.
fn square_symmetries(side: Size, shifts: Size, color_orders: [List<Size>]) -> List<Renaming> {
  var found = List<Renaming>()
  for shift in 0..shifts {
    for flips in 0..8 {
      cells: List<Size> = List.filled_by(side * side, cell => {
        var x = (cell + shift) % side, y = (cell / side + shift / side) % side
        if (flips & 1) != 0 { x = side - 1 - x }
        if (flips & 2) != 0 { y = side - 1 - y }
        if (flips & 4) != 0 { x * side + y } else { y * side + x }
      })

      for colors in color_orders { found.push(Renaming { cells, colors }) }
    }
  }

  found
}

fn check_square<words>(side: Size, is_torus: Bool, swaps_colors: Bool) {
  var rng = random.new(side)
  var board = if is_torus { Board.torus(side, side) } else { Board.grid(side, side) }
  var color_orders: List<List<Size>> = [[0, 1]]
  if swaps_colors {
    board.interchange([0, 1])
    color_orders.push([1, 0])
  }

  symmetries = Symmetries<2, words>.new(board)
  allowed = square_symmetries(side, if is_torus { side * side } else { 1 }, color_orders)
  for _ in 0..4 {
    position = samples.random_position<2, words>(edit rng, board.cell_count)
    check_orbit(board, symmetries, allowed, position)
    check_orbit(board, symmetries, allowed, made_symmetric(edit rng, allowed, position))
  }
}

// Returns a position that one of the symmetries leaves alone, so that several of its images tie.
fn made_symmetric<words>(
  edit rng: Rng,
  allowed: [Renaming],
  position: Position<2, words>,
) -> Position<2, words> {
  renaming = allowed[rng.below(allowed.size)]
  var union = position, image = renaming.of_position(position)
  while image != position {
    for color in 0..2 {
      for word in 0..words { union.bits[color][word] |= image.bits[color][word] }
    }

    image = renaming.of_position(image)
  }

  union
}

test "squares and toruses of real sizes agree with their formulas" {
  swaps_colors = each(false, true)
  match each(0..5) {
    0 => check_square<1>(8, false, swaps_colors)
    1 => check_square<6>(19, false, swaps_colors)
    2 => check_square<1>(5, true, swaps_colors)
    3 => check_square<1>(8, true, swaps_colors)
    else => check_square<2>(9, true, swaps_colors)
  }
}

test "the numbers of forms are those that Burnside's lemma gives" {
  expect count_forms<2>(Board { cell_count: 0 }) == 1
  expect count_forms<2>(Board.grid(3, 3)) == 2862
  expect count_forms<1>(Board.grid(4, 4)) == 8548
  expect count_forms<1>(Board.ring(12)) == 224            // Bracelets, which may be turned over.
  expect count_forms<1>(samples.one_way_ring(12)) == 352  // Necklaces, which may not.
}

test "a position isn't its mirror image where the links go one way" {
  left = Position<1, 1> { bits: [[0b001011]] }
  right = Position<1, 1> { bits: [[0b110100]] }
  two_way = Symmetries<1, 1>.new(Board.ring(6))
  one_way = Symmetries<1, 1>.new(samples.one_way_ring(6))
  expect two_way.representative(left) == two_way.representative(right)
  expect one_way.representative(left) != one_way.representative(right)
}

test "thirty interchangeable colors don't need 30! symmetries" {
  var rng = random.new(1), board = Board.grid(9, 9)
  board.interchange(List.filled_by(30, color => color))
  symmetries = Symmetries<30, 2>.new(board)
  orders = List.filled_by(5, _ => samples.shuffled(edit rng, 30))
  position = samples.random_position<30, 2>(edit rng, 81)
  for renaming in square_symmetries(9, 1, orders) {
    image = renaming.of_position(position)
    reduced = symmetries.reduce(image)
    expect reduced.representative == symmetries.representative(position)
    expect symmetries.restore(reduced.transform, reduced.representative) == image
  }
}

test "two sets of twin colors trade places along with their squares" (seed: u64) {
  var rng = random.new(seed), board = Board.grid(3, 1)
  for color in [0, 3] { board.mark(0, owner: color) }
  for color in [1, 2] { board.mark(2, owner: color) }
  board.interchange([0, 1, 2, 3])
  position = samples.random_position<4, 1>(edit rng, 3)
  check_orbit(board, Symmetries<4, 1>.new(board), model.all_symmetries(board, 4), position)
}

test "the order of a description doesn't change the representatives" (seed: u64) {
  var rng = random.new(seed)
  board = samples.random_board(edit rng, 6, 3)
  var reordered = Board { ..board, links: board.links + board.links.first_items(3) }
  rng.shuffle(edit reordered.links)
  rng.shuffle(edit reordered.specials)
  rng.shuffle(edit reordered.interchangeable)
  position = samples.random_position<3, 1>(edit rng, board.cell_count)
  expect Symmetries<3, 1>.new(board).representative(position)
    == Symmetries<3, 1>.new(reordered).representative(position)
}

test "a position that a slide leaves alone has one representative, and fewer choices" {
  var rng = random.new(each(1..=3)), position = Position<2, 1> {}
  for edit bitboard in position.bits { bitboard[0] = (rng.next() >> 32) * 0x1_0000_0001 }
  board = Board.torus(8, 8)
  symmetries = Symmetries<2, 1>.new(board)
  check_orbit(board, symmetries, square_symmetries(8, 64, [[0, 1]]), position)
  moves = List.filled_by(64, cell => Move { color: 0, to: cell })
  expect symmetries.distinct_moves(position, moves) == moves[..32]
}

test "eight unlinked cells may be put in any of their 40,320 orders" {
  set_time_limit(120s)

  var rng = random.new(1)
  symmetries = Symmetries<4, 1>.new(Board { cell_count: 8 })
  expect symmetries.transforms().size == 40_320

  // So many fingerprints often tie, so it takes several positions for one shuffle to win outright.
  for _ in 0..20 {
    position = samples.random_bits<4, 1>(edit rng)
    for _ in 0..3 {
      image = Renaming { cells: samples.shuffled(edit rng, 8), colors: [0, 1, 2, 3] }.of_position(
        position
      )
      expect symmetries.representative(image) == symmetries.representative(position)
    }
  }
}
