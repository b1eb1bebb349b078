// Lists of links that are written by hand.

import symmetry { Board, Link, Symmetries }

const forth = Link { from: 0, to: 1, is_two_way: true }
const back = Link { from: 1, to: 0, is_two_way: true }

fn refusal(board: Board) -> Text? {
  _ = Symmetries<2, 1>.new(board) catch problem { return "{problem}" }
  none
}

test "half of a two-way link is refused, with a reason that names its cells" {
  others: List<Link> = match each(0..4) {
    0 => []
    1 => [Link { ..back, is_two_way: false }]
    2 => [Link { ..back, kind: 1 }]
    else => [Link { ..back, owner: 0 }]
  }

  expect refusal(Board { cell_count: 2, links: [forth] + others })
    == "the two-way link from cell 0 to cell 1 has no two-way reverse of its kind and owner"
}

fn transform_count(links: [Link]) -> Int {
  Symmetries<2, 1>.new(Board { cell_count: 2, links: copy links }).transforms().size
}

test "a whole link is accepted, even with a repeat, and a link to itself is whole" {
  expect transform_count([forth, back]) == 2
  expect transform_count([forth, back, each(forth, back)]) == 2
  expect transform_count([Link { ..forth, to: 0 }]) == 1
}
