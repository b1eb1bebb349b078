// Positions in which each piece has a color of its own. test/tiles.sh times them.

import symmetry { Board, Symmetries }

import ./samples { placed }

test "numbered tiles on a torus keep their representative" {
  symmetries = Symmetries<25, 1>.new(Board.torus(5, 5))
  position = placed<25>(List.filled_by(25, tile => (Int(tile), 7 * tile % 25)))
  cells = [24, 17, 10, 3, 21, 14, 7, 0, 18, 11, 4, 22, 15, 8, 1, 19, 12, 5, 23, 16, 9, 2, 20, 13, 6]
  representative = placed<25>(List.filled_by(25, tile => (Int(tile), cells[tile])))
  expect symmetries.transforms().size == 200
  for transform in symmetries.transforms() {
    image = symmetries.apply(transform, position)
    expect symmetries.representative(image) == representative
    expect symmetries.reduce_for_mover(image, 0).representative == representative
  }
}
