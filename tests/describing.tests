// Judges a board by the calls that described it. The other tests start from a Board's lists, so
// they can't see anything that's lost on the way there.

import random
import symmetry { Board, Link, Position, Symmetries }

import ./model
import ./samples

fn reversed(link: Link) -> Link { Link { ..link, from: link.to, to: link.from } }

fn keeps(cells: [Size], links: [Link]) -> Bool {
  links.all(link => links.has(model.moved_link(link, cells)))
}

test "a one-way link keeps its direction, whatever else joins its cells" (seed: u64) {
  var rng = random.new(seed), board = Board { cell_count: 2 + rng.below(4) }
  var arrows = List<Link>(), one_way = List<Link>()

  // Repeating each call wherever this takes it leaves the board some symmetry.
  step = samples.shuffled(edit rng, board.cell_count)
  for _ in 0..1 + rng.below(4) {
    var link = Link { from: rng.below(step.size), to: rng.below(step.size), kind: rng.below(2) }
    if rng.chance(0.5) and rng.choice(arrows) is some(earlier) { link = reversed(earlier) }
    is_two_way = rng.chance(0.5)
    for _ in 0..if rng.chance(0.7) { 6 } else { 1 } {
      if is_two_way {
        board.link(link.from, link.to, link.kind)
        arrows.push(reversed(link))
      } else {
        board.link_one_way(link.from, link.to, link.kind)
        one_way.push(link)
      }

      arrows.push(link)
      link = model.moved_link(link, step)
    }
  }

  unopposed = one_way.filter(link => not one_way.has(reversed(link)))
  expected = model.permutations(board.cell_count)
    .filter(cells => keeps(cells, arrows) and keeps(cells, unopposed))
  found = samples.shuffles_of(Symmetries<3, 1>.new(board)).map(renaming => renaming.cells)
  expect found.sorted() == expected.sorted()
}

test "one-way links between two layers of cells keep the layers apart" {
  var board = samples.beside(Board.grid(3, 3), Board.grid(3, 3))
  for cell in 0..9 { board.link_one_way(cell, cell + 9) }
  symmetries = Symmetries<1, 1>.new(board)
  expect symmetries.transforms().size == 8
  upper = symmetries.representative(Position { bits: [[1 << 9]] })
  expect upper == symmetries.representative(Position { bits: [[1 << 17]] })
  expect upper != symmetries.representative(Position { bits: [[1]] })
}

test "one-way links of different kinds keep a square's rows apart from its columns" {
  var board = Board { cell_count: 9 }
  for cell in [0, 1, 3, 4, 6, 7] { board.link_one_way(cell, cell + 1) }
  for cell in 0..6 { board.link_one_way(cell, cell + 3, 1) }
  expect Symmetries<1, 1>.new(board).transforms().size == 1
}
