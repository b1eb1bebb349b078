// Lists of links that are written by hand.

import random
import symmetry { Board, Link, Symmetries }

import ./checks { refusal, transform_count }
import ./samples

const forth = Link { from: 0, to: 1, is_two_way: true }
const back = Link { from: 1, to: 0, is_two_way: true }

test "half of a two-way link is refused, with a reason that names its cells" {
  others: List<Link> = match each(0..4) {
    0 => []
    1 => [Link { ..back, is_two_way: false }]
    2 => [Link { ..back, kind: 1 }]
    else => [Link { ..back, owner: 0 }]
  }

  problem = refusal<2>(Board { cell_count: 2, links: [forth] + others })
  expect problem.map(it => "{it}")
    == "the two-way link from cell 0 to cell 1 has no two-way reverse of its kind and owner"
}

test "a whole link is accepted, even with a repeat, and a link to itself is whole" {
  expect transform_count(Board { cell_count: 2, links: [forth, back] }) == 2
  expect transform_count(Board { cell_count: 2, links: [forth, back, each(forth, back)] }) == 2
  expect transform_count(Board { cell_count: 2, links: [Link { ..forth, to: 0 }] }) == 1
}

test "a list of links is accepted just when it says all that the calls would" (seed: u64) {
  var rng = random.new(seed)
  var board = samples.random_board(edit rng, 4, 2)
  board.link(0, rng.below(board.cell_count), rng.below(2))
  for _ in 0..rng.below(3) {
    if board.links.is_empty() { break }
    link = board.links[rng.below(board.links.size)]
    if rng.chance(0.7) { board.links.retain(other => other != link) }
    match rng.below(5) {
      0 => board.links.push(Link { ..link, is_two_way: not link.is_two_way })
      1 => board.links.push(Link { ..link, kind: 1 - link.kind })
      2 => board.links.push(Link { ..link, owner: rng.below(2) })
      3 => board.links.push(Link { ..link, to: link.from })
      else => {}
    }
  }

  var meant = copy board
  for link in board.links {
    if link.is_two_way { meant.link(link.from, link.to, link.kind, link.owner) }
  }

  expect refusal<2>(meant) is none
  expect (refusal<2>(board) is none) == (Set.of(board.links) == Set.of(meant.links))
}

test "half of a link is the last reason that's given, and the first such link is named" {
  links: List<Link> = [Link { ..back, from: 2, to: 1 }, forth]
  var board = Board { cell_count: 3, links }
  expect Symmetries<3, 1>.new(board) fails :half_link(2, 1)
  expect Symmetries<3, 1>.new(Board { ..board, sides: [[0, 1], [2]] }) fails :uneven_sides(2, 1)
  expect Symmetries<3, 1>.new(Board { ..board, cell_count: 65 }) fails :too_few_words(2)
  board.mark(3)
  expect Symmetries<3, 1>.new(board) fails :no_such_cell(3)
}
