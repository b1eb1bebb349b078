import random

import ../tests/samples
import ./board { Board }
import ./search { find_symmetries }

// Returns the stride and the number of bases.
fn check_factors(board: Board, least_stride: Size) -> (Size, Size) {
  rules = Rules.new(board, 3)
  group = find_symmetries(rules, 1000) else panic("the board is small")
  factored = Factored.new(group, (stride, _) => stride >= least_stride)
  for shuffle in 0..group.size {
    for cell, image in group.symmetry(shuffle).cells {
      expect factored.image(u32(shuffle), cell) == image
      expect factored.image(factored.inverses[shuffle], image) == cell
    }
  }

  (factored.stride, factored.base_cells.count)
}

test "a slide and a base do what their shuffle does, and its inverse undoes it" (seed: u64) {
  var rng = random.new(seed)
  board = samples.random_board(edit rng, 6, 3)
  _ = check_factors(board, rng.below(4))
}

test "a board slides by the shortest useful stride that's a symmetry" {
  expect check_factors(Board.torus(5, 7), 1) == (5, 20)
  expect check_factors(Board.ring(24), 5) == (6, 12)
  expect check_factors(samples.one_way_ring(7), 1) == (1, 1)
  expect check_factors(Board.ring(7), 2) == (7, 14)
  expect check_factors(Board.grid(6, 6), 1) == (36, 8)
}

test "shuffles that are numbered wrongly don't pass the check" {
  rules = Rules.new(Board.ring(5), 1)
  var factored = Factored.new(find_symmetries(rules, 10) else panic("it has 10"), (_, _) => false)
  expect factored.check_numbers()
  shuffle = each(1..10)
  match each(0..3) {
    0 => factored.inverses[shuffle] = factored.inverses[shuffle - 1]
    1 => factored.inverses[shuffle] = 10
    else => factored.factors.swap(0, shuffle)
  }

  expect not factored.check_numbers()
}
