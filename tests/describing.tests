// What a board's description means, and which descriptions are refused.

import random
import symmetry { Board, Link, Position, Problem, Symmetries }

import ./checks { refusal, transform_count }
import ./model
import ./samples { square }

fn reversed(link: Link) -> Link { Link { ..link, from: link.to, to: link.from } }

fn keeps(cells: [Size], links: [Link]) -> Bool {
  links.all(link => links.has(model.moved_link(link, cells)))
}

// This judges a board by the calls that described it. The other tests start from a Board's lists,
// so they can't see anything that's lost on the way there.
test "a one-way link keeps its direction, whatever else joins its cells" (seed: u64) {
  var rng = random.new(seed), board = Board { cell_count: 2 + rng.below(4) }
  var arrows = List<Link>(), one_way = List<Link>()

  // Repeating each call wherever this takes it leaves the board some symmetry.
  step = samples.shuffled(edit rng, board.cell_count)
  for _ in 0..1 + rng.below(4) {
    var link = Link { from: rng.below(step.size), to: rng.below(step.size), kind: rng.below(2) }
    if rng.chance(0.5) and rng.choice(arrows) is some(earlier) { link = reversed(earlier) }
    is_two_way = rng.chance(0.5)
    for _ in 0..if rng.chance(0.7) { 6 } else { 1 } {
      if is_two_way {
        board.link(link.from, link.to, link.kind)
        arrows.push(reversed(link))
      } else {
        board.link_one_way(link.from, link.to, link.kind)
        one_way.push(link)
      }

      arrows.push(link)
      link = model.moved_link(link, step)
    }
  }

  unopposed = one_way.filter(link => not one_way.has(reversed(link)))
  expected = model.permutations(board.cell_count)
    .filter(cells => keeps(cells, arrows) and keeps(cells, unopposed))
  found = samples.shuffles_of(Symmetries<3, 1>.new(board)).map(renaming => renaming.cells)
  expect found.sorted() == expected.sorted()
}

test "one-way links between two layers of cells keep the layers apart" {
  var board = samples.beside(Board.grid(3, 3), Board.grid(3, 3))
  for cell in 0..9 { board.link_one_way(cell, cell + 9) }
  symmetries = Symmetries<1, 1>.new(board)
  expect symmetries.transforms().size == 8
  upper = symmetries.representative(Position { bits: [[1 << 9]] })
  expect upper == symmetries.representative(Position { bits: [[1 << 17]] })
  expect upper != symmetries.representative(Position { bits: [[1]] })
}

test "one-way links of different kinds keep a square's rows apart from its columns" {
  var board = Board { cell_count: 9 }
  for cell in [0, 1, 3, 4, 6, 7] { board.link_one_way(cell, cell + 1) }
  for cell in 0..6 { board.link_one_way(cell, cell + 3, 1) }
  expect Symmetries<1, 1>.new(board).transforms().size == 1
}

test "two one-way links only oppose each other if they have the same owner" {
  (first, second) = (each(none, some(0), some(1)), each(none, some(0), some(1)))
  var board = Board { cell_count: 2 }
  board.link_one_way(0, 1, owner: first)
  board.link_one_way(1, 0, owner: second)
  expect Symmetries<2, 1>.new(board).transforms().size == if first == second { 2 } else { 1 }
}

test "a link with an owner doesn't repeat one without" {
  var board = Board.grid(3, 1)
  board.link(0, 1, owner: 0)
  expect Symmetries<2, 1>.new(board).transforms().size == 1
}

test "a link's owner has to exist" {
  var board = Board.grid(3, 3)
  board.link(0, 1, owner: 4)
  expect Symmetries<4, 1>.new(board) fails Problem.no_such_color(4)
}

test "a faulty description is refused" {
  expect Symmetries<1, 1>.new(samples.hex(3)) fails Problem.no_such_color(1)
  expect Symmetries<2, 1>.new(Board { ..Board.ring(4), cell_count: 3 }) fails :no_such_cell(3)
}

test "faulty sides are refused, each with its reason" {
  expect refusal<4>(square(sides: [[0, 1], [2, 3]])) is none
  expect refusal<4>(square(sides: [[0, 1], [2]])) == Problem.uneven_sides(2, 1)
  expect refusal<4>(square(sides: [[0, 1], [1, 2]])) == Problem.color_twice_in_sides(1)
  expect refusal<4>(square(sides: [[0, 1], [0, 1]])) == Problem.color_twice_in_sides(0)
  expect refusal<4>(square(sides: [[3, 3]])) == Problem.color_twice_in_sides(3)
  expect refusal<4>(square(sides: [[], []])) == Problem.empty_side(0)
  expect refusal<4>(square(sides: [[0, 1], []])) == Problem.empty_side(1)
  expect refusal<4>(square(sides: [[0, 1], [2, 4]])) == Problem.no_such_color(4)
  expect refusal<4>(square(sides: [[-1]])) == Problem.no_such_color(-1)
  expect refusal<4>(Board { ..square(sides: [[0, 1], [2, 3]]), interchangeable: [[0, 2]] })
    == Problem.interchangeable_side_color(0)
  expect refusal<4>(Board { ..square(sides: [[0, 1]]), interchangeable: [[2, 3], [1]] })
    == Problem.interchangeable_side_color(1)
}

const forth = Link { from: 0, to: 1, is_two_way: true }
const back = Link { from: 1, to: 0, is_two_way: true }

test "half of a two-way link is refused, with a reason that names its cells" {
  others: List<Link> = match each(0..4) {
    0 => []
    1 => [Link { ..back, is_two_way: false }]
    2 => [Link { ..back, kind: 1 }]
    else => [Link { ..back, owner: 0 }]
  }

  problem = refusal<2>(Board { cell_count: 2, links: [forth] + others })
  expect problem.map(it => "{it}")
    == "the two-way link from cell 0 to cell 1 has no two-way reverse of its kind and owner"
}

test "a whole link is accepted, even with a repeat, and a link to itself is whole" {
  expect transform_count(Board { cell_count: 2, links: [forth, back] }) == 2
  expect transform_count(Board { cell_count: 2, links: [forth, back, each(forth, back)] }) == 2
  expect transform_count(Board { cell_count: 2, links: [Link { ..forth, to: 0 }] }) == 1
}

test "a list of links is accepted just when it says all that the calls would" (seed: u64) {
  var rng = random.new(seed)
  var board = samples.random_board(edit rng, 4, 2)
  board.link(0, rng.below(board.cell_count), rng.below(2))
  for _ in 0..rng.below(3) {
    if board.links.is_empty() { break }
    link = board.links[rng.below(board.links.size)]
    if rng.chance(0.7) { board.links.retain(other => other != link) }
    match rng.below(5) {
      0 => board.links.push(Link { ..link, is_two_way: not link.is_two_way })
      1 => board.links.push(Link { ..link, kind: 1 - link.kind })
      2 => board.links.push(Link { ..link, owner: rng.below(2) })
      3 => board.links.push(Link { ..link, to: link.from })
      else => {}
    }
  }

  var meant = copy board
  for link in board.links {
    if link.is_two_way { meant.link(link.from, link.to, link.kind, link.owner) }
  }

  expect refusal<2>(meant) is none
  expect (refusal<2>(board) is none) == (Set.of(board.links) == Set.of(meant.links))
}

test "half of a link is the last reason that's given, and the first such link is named" {
  links: List<Link> = [Link { ..back, from: 2, to: 1 }, forth]
  var board = Board { cell_count: 3, links }
  expect Symmetries<3, 1>.new(board) fails :half_link(2, 1)
  expect Symmetries<3, 1>.new(Board { ..board, sides: [[0, 1], [2]] }) fails :uneven_sides(2, 1)
  expect Symmetries<3, 1>.new(Board { ..board, cell_count: 65 }) fails :too_few_words(2)
  board.mark(3)
  expect Symmetries<3, 1>.new(board) fails :no_such_cell(3)
}

test "a problem says what's wrong" {
  expect "{Problem.no_such_cell(9)}" == "the board has no cell 9"
  expect "{Problem.no_such_color(2)}" == "the game has no color 2"
  expect "{Problem.too_few_words(6)}" == "the board needs 6 words for each color"
  expect "{Problem.tables_too_large(10)}" == "the board's symmetries need more than max_bytes (10)"
  expect "{Problem.empty_side(1)}" == "side 1 has no colors"
  expect "{Problem.uneven_sides(2, 1)}" == "the sides differ in length (2 and 1)"
  expect "{Problem.color_twice_in_sides(1)}" == "color 1 appears twice among the sides"
  expect "{Problem.interchangeable_side_color(0)}"
    == "color 0 is both in a side and interchangeable"
}
