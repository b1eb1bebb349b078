// Positions in which each piece has a color of its own. test/tiles.sh times them.

import random { Rng }
import symmetry { Board, Position }

import ./checks { check_positions }
import ./samples

// Most colors have one tile, but some have none, several, the same as another or a spare bit.
fn random_tiles<colors, words>(edit rng: Rng, cell_count: Size) -> Position<colors, words> {
  var position = Position<colors, words> {}
  for color, cell in samples.shuffled(edit rng, cell_count).first_items(colors) {
    position.add(color, cell)
  }

  for _ in 0..rng.below(3) {
    color = rng.below(if rng.chance(0.7) { 2 } else { colors })
    match rng.below(5) {
      0 => position.bits[color] = [0; words]
      1 => position.add(color, rng.below(cell_count))
      2 => position.bits[color] = position.bits[rng.below(colors)]
      3 => for cell in 0..cell_count { position.add(color, cell) }
      else => position.add(color, cell_count + rng.below(64 * words - cell_count))
    }
  }

  position
}

fn check_tiles<colors, words>(edit rng: Rng, board: Board, twins: [List<Int>] = []) {
  position = random_tiles<colors, words>(edit rng, board.cell_count)
  check_positions(edit rng, board, twins, [position])
}

test "numbered tiles get the plain version's answers, with homes, twins or sides" (seed: u64) {
  set_time_limit(120s)

  var rng = random.new(seed)
  board = match rng.below(4) {
    0 => Board.torus(3, 3)
    1 => Board.grid(3, 3)
    2 => Board.ring(7 + rng.below(4))
    else => samples.one_way_ring(9)
  }

  some_colors = samples.shuffled(edit rng, 9).first_items(2 + rng.below(2)).map(color => Int(color))
  match rng.below(4) {
    0 => check_tiles<9, 1>(edit rng, board)
    1 => check_tiles<9, 1>(
      edit rng,
      samples.with_alternating_owners(board, min(board.cell_count, 9)),
    )
    2 => check_tiles<9, 1>(
      edit rng,
      Board { ..board, interchangeable: [some_colors] },
      some_colors.map(color => [color]),
    )
    else => {
      sides: List<List<Int>> = match rng.below(3) {
        0 => [[0, 1, 2, 3], [4, 5, 6, 7]]
        1 => [[3, 0, 6], [4, 1, 7], [5, 2, 8]]
        else => [[6, 5], [2, 1]]
      }

      check_tiles<9, 1>(edit rng, Board { ..board, sides }, sides)
    }
  }
}

test "numbered tiles get the plain version's answers where many shuffles tie" {
  set_time_limit(120s)

  var rng = random.new(each(0, 1, 2))
  match each(0..6) {
    0 => check_tiles<16, 1>(edit rng, Board.torus(4, 4))
    1 => check_tiles<16, 1>(edit rng, samples.with_alternating_owners(Board.torus(4, 4), 16))
    2 => check_tiles<25, 1>(edit rng, samples.with_alternating_owners(Board.torus(5, 5), 25))
    3 => check_tiles<6, 1>(edit rng, Board { cell_count: 6 })
    4 => check_tiles<6, 1>(edit rng, Board { cell_count: 6, interchangeable: [[0, 1]] }, [[0], [1]])
    else => check_tiles<66, 2>(edit rng, Board.ring(66))
  }
}
