// The guide's advice on walls.

import random
import symmetry { Board, Link, Symmetries }

import ./checks { transform_count }
import ./samples

// Describes walls as README.md says to.
fn with_walls(board: Board, walls: [Int], keeps_links: Bool) -> Board {
  var walled = copy board
  if not keeps_links {
    walled.links.retain(link => not walls.has(link.from) and not walls.has(link.to))
  }

  for wall in walls {
    walled.mark(wall, kind: if keeps_links { 1 } else { 1 + wall })
  }

  walled
}

test "four walls cost a square no symmetry, with their links or without" {
  expect transform_count(with_walls(Board.grid(5, 5), [6, 8, 16, 18], each(true, false))) == 8
}

// Returns the same game with no cell at all for a wall.
fn without_cells(board: Board, walls: [Int]) -> Board {
  var smaller = Board { cell_count: board.cell_count - walls.size }
  for link in board.links {
    if walls.has(link.from) or walls.has(link.to) { continue }
    from = link.from - walls.count(wall => wall < link.from)
    smaller.links.push(Link { ..link, from, to: link.to - walls.count(wall => wall < link.to) })
  }

  smaller
}

test "any walls cost a board just the symmetries that they break" (seed: u64) {
  var rng = random.new(seed)
  (width, height) = (3 + rng.below(3), 3 + rng.below(3))
  board = if rng.chance(0.7) { Board.grid(width, height) } else { Board.torus(width, height) }
  shuffles = samples.shuffles_of(Symmetries<2, 1>.new(board)).map(renaming => renaming.cells)

  // Repeating each wall wherever one shuffle takes it leaves the board some symmetry.
  var walls = List<Int>()
  step = shuffles[rng.below(shuffles.size)]
  for _ in 0..1 + rng.below(2) {
    var cell = rng.below(board.cell_count)
    for _ in 0..4 {
      _ = walls.push_unique(cell)
      cell = step[cell]
    }
  }

  expect transform_count(with_walls(board, walls, true))
    == shuffles.count(cells => walls.all(wall => walls.has(cells[wall])))
  expect transform_count(with_walls(board, walls, false))
    == transform_count(without_cells(board, walls))
}
