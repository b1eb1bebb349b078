// The guide's advice on walls.

import symmetry { Board, Symmetries }

// Describes walls as README.md says to.
fn with_walls(board: Board, walls: [Int], keeps_links: Bool) -> Board {
  var walled = copy board
  if not keeps_links {
    walled.links.retain(link => not walls.has(link.from) and not walls.has(link.to))
  }

  for wall in walls { walled.mark(wall, kind: 1 + wall) }
  walled
}

fn transform_count(board: Board) -> Int { Symmetries<2, 1>.new(board).transforms().size }

test "four walls cost a square no symmetry, with their links or without" {
  expect transform_count(with_walls(Board.grid(5, 5), [6, 8, 16, 18], each(true, false))) == 8
}
