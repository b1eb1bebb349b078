// Representatives that must never change. If one of these tests fails, the tables that callers have
// saved no longer match.

import symmetry { Board, Position, Symmetries }

import ./checks { form }
import ./samples { placed }

test "representatives stay the same from one version to the next" {
  var board = Board.torus(8, 8)
  board.interchange([0, 1])
  position = Position<2, 1> { bits: [[0x0000_0018_2400_0100], [0x0040_0000_1a00_0003]] }
  expect Symmetries<2, 1>.new(Board.grid(8, 8)).representative(position).bits
    == [[0x0001_0024_1800_0000], [0x0300_001a_0000_4000]]
  expect Symmetries<2, 1>.new(board).representative(position).bits
    == [[0x8000_120c_0000_0000], [0x0000_0d00_0020_0081]]
}

test "representatives with sides stay the same from one version to the next" {
  symmetries = Symmetries<6, 1>.new(Board { ..Board.ring(1), sides: [[5, 1], [4, 0], [2, 3]] })

  // The side with the lowest color gets the greatest pieces, starting with that color's kind.
  expect symmetries.representative(Position { bits: [[2], [4], [8], [4], [16], [6]] }).bits
    == [[4], [4], [16], [2], [8], [6]]
}

test "a mover's representatives stay the same from one version to the next" {
  symmetries = Symmetries<6, 1>.new(Board { ..Board.ring(1), sides: [[5, 1], [4, 0], [2, 3]] })
  position = Position<6, 1> { bits: [[2], [4], [8], [4], [16], [6]] }

  // The mover becomes [4, 0], and the other sides are sorted as they are without a mover.
  expect symmetries.reduce_for_mover(position, 5).representative.bits
    == [[4], [4], [16], [2], [6], [8]]

  // Each of these is the one of two images that has the lesser fingerprint.
  expect form(Symmetries<2, 1>.new(samples.hex(3)), [(0, 1)], 1) == placed([(1, 5)])
  expect form(Symmetries<7, 1>.new(samples.ring_with_homes()), [(1, 1), (6, 0)], 2)
    == placed([(5, 5), (6, 4)])
}

// Takes each tile's cell.
fn tiles_on<colors>(cells: [Int]) -> Position<colors, 1> {
  placed(List.filled_by(colors, tile => (Int(tile), cells[tile])))
}

test "numbered tiles on a torus keep their representative" {
  symmetries = Symmetries<25, 1>.new(Board.torus(5, 5))
  position = tiles_on<25>(List.filled_by(25, tile => 7 * tile % 25))
  cells = [24, 17, 10, 3, 21, 14, 7, 0, 18, 11, 4, 22, 15, 8, 1, 19, 12, 5, 23, 16, 9, 2, 20, 13, 6]
  representative = tiles_on<25>(cells)
  expect symmetries.transforms().size == 200
  for transform in symmetries.transforms() {
    image = symmetries.apply(transform, position)
    expect symmetries.representative(image) == representative
    expect symmetries.reduce_for_mover(image, 0).representative == representative
  }
}

test "numbered tiles with twins keep their representative, for each mover" {
  symmetries = Symmetries<7, 1>.new(Board { ..Board.ring(7), interchangeable: [[0, 1]] })
  position = tiles_on<7>(List.filled_by(7, tile => 3 * tile % 7))
  expect symmetries.reduce(position).representative == tiles_on([6, 3, 2, 5, 1, 4, 0])
  expect symmetries.reduce_for_mover(position, 1).representative == tiles_on([6, 3, 2, 5, 1, 4, 0])
  expect symmetries.reduce_for_mover(position, 0).representative == tiles_on([6, 3, 0, 4, 1, 5, 2])
}

test "eight interchangeable colors keep their representative, with a mover and without" {
  board = Board { ..samples.one_way_path(8), interchangeable: [[0, 1, 2, 3, 4, 5, 6, 7]] }
  symmetries = Symmetries<8, 1>.new(board)
  position = tiles_on<8>(List.filled_by(8, color => 3 * color % 8))
  (plain, for_mover) = (symmetries.reduce(position), symmetries.reduce_for_mover(position, 2))
  expect plain.representative == tiles_on([7, 6, 5, 4, 3, 2, 1, 0])
  expect for_mover.representative == tiles_on([6, 7, 5, 4, 3, 2, 1, 0])
  expect [plain, for_mover].all(
    it => symmetries.restore(it.transform, it.representative) == position
  )
}

test "two lists of interchangeable colors keep their representative, beside colors in neither" {
  board = Board { ..samples.one_way_path(8), interchangeable: [[0, 2, 4], [1, 3, 5]] }
  symmetries = Symmetries<8, 1>.new(board)
  position = tiles_on<8>([0, 1, 2, 3, 4, 5, 6, 7])
  (plain, for_mover) = (symmetries.reduce(position), symmetries.reduce_for_mover(position, 2))
  expect plain.representative == tiles_on([4, 5, 2, 3, 0, 1, 6, 7])
  expect for_mover.representative == tiles_on([2, 5, 4, 3, 0, 1, 6, 7])
  expect [plain, for_mover].all(
    it => symmetries.restore(it.transform, it.representative) == position
  )
}
