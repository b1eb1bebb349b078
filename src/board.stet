// The caller's description of a board.

import ./allowed { is_one_way }

// An arrow from one cell to another. A two-way link is a pair of these, which both say so, and
// half of a pair is refused. The kind tells sorts of links apart, such as roads and rivers, and may
// be any number. The owner is the color that the link belongs to, as a pawn's step does.
pub data Link { from: Int, to: Int, kind: Int = 0, is_two_way: Bool = false, owner: Int? = none }

// A special square. The kind tells sorts of squares apart, and may be any number. The owner is the
// color that the square belongs to, as a home row does. A cell may be special in several ways.
pub data Special { cell: Int, kind: Int = 0, owner: Int? = none }

// Cells and colors are numbered from 0. The order of a list's items doesn't matter, and nor do
// repeats, except in the sides.
pub data Board {
  cell_count: Size,
  links: List<Link> = [],
  specials: List<Special> = [],
  // The colors in each list may trade places. Lists that share a color count as one list.
  interchangeable: List<List<Int>> = [],
  // Each side has a color for each kind of piece, and every side has the kinds in the same order.
  sides: List<List<Int>> = [],
}

// Why a board was refused.
pub type Problem =
  | no_such_cell(Int)
  | no_such_color(Int)
  // The board's cells don't fit in a position. This has the number of words that they need.
  | too_few_words(Int)
  // The tables would take more memory than was allowed. This has that limit, in bytes.
  | tables_too_large(Int)
  // This has the side's place in the list, counting from 0.
  | empty_side(Int)
  // This has the first side's length, and a length that differs from it.
  | uneven_sides(Int, Int)
  // These two have the color.
  | color_twice_in_sides(Int)
  | interchangeable_side_color(Int)
  // A link says that it's two-way, but its reverse isn't listed. This has its `from` and its `to`.
  | half_link(Int, Int)

Problem is Shown {
  fn text(self) -> Text {
    match self {
      :no_such_cell(cell) => "the board has no cell {cell}"
      :no_such_color(color) => "the game has no color {color}"
      :too_few_words(needed) => "the board needs {needed} words for each color"
      :tables_too_large(limit) => "the board's symmetries need more than max_bytes ({limit})"
      :empty_side(side) => "side {side} has no colors"
      :uneven_sides(first, other) => "the sides differ in length ({first} and {other})"
      :color_twice_in_sides(color) => "color {color} appears twice among the sides"
      :interchangeable_side_color(color) => "color {color} is both in a side and interchangeable"
      :half_link(from, to) => {
        "the two-way link from cell {from} to cell {to} has no two-way reverse of its kind and owner"
      }
    }
  }
}

// A rectangle whose cells are linked to their neighbors across and down, in both directions.
// The cell in column x and row y is number y * width + x.
pub fn Board.grid(width: Size, height: Size) -> Board {
  var board = Board { cell_count: width * height }
  for cell in 0..board.cell_count {
    if cell % width + 1 < width { board.link(cell, cell + 1) }
    if cell / width + 1 < height { board.link(cell, cell + width) }
  }

  board
}

// A grid whose opposite sides are joined.
pub fn Board.torus(width: Size, height: Size) -> Board {
  var board = Board.grid(width, height)

  // In a line of one cell or two, the ends are already as close as they can be.
  if width > 2 {
    for y in 0..height { board.link(y * width, y * width + width - 1) }
  }

  if height > 2 {
    for x in 0..width { board.link(x, (height - 1) * width + x) }
  }

  board
}

// A circle of cells, each linked to the next in both directions.
pub fn Board.ring(cell_count: Size) -> Board { Board.torus(cell_count, 1) }

// Links two cells in both directions. A one-way link between them stays one-way.
pub fn Board.link(edit self, a: Int, b: Int, kind: Int = 0, owner: Int? = none) {
  claim every link in old @links {
    @links.has(link) and is_one_way(self, link) == is_one_way(old self, link)
  }

  @links.push(Link { from: a, to: b, kind, is_two_way: true, owner })
  @links.push(Link { from: b, to: a, kind, is_two_way: true, owner })
}

// Adds a link that no symmetry may reverse, even if a two-way link joins the same cells, as on a
// grid. Two of one kind and owner that run in opposite directions count as a two-way link.
pub fn Board.link_one_way(edit self, from: Int, to: Int, kind: Int = 0, owner: Int? = none) {
  claim @links == old @links + [Link { from, to, kind, owner }]

  @links.push(Link { from, to, kind, owner })
}

// Makes a cell a special square.
pub fn Board.mark(edit self, cell: Int, kind: Int = 0, owner: Int? = none) {
  @specials.push(Special { cell, kind, owner })
}

// Lets these colors trade places with one another.
pub fn Board.interchange(edit self, colors: [Int]) { @interchangeable.push(copy colors) }

// Adds a side, which may trade places with any other, but only whole. It has a color for each kind
// of piece, in the same order as the other sides.
pub fn Board.add_side(edit self, colors: [Int]) { @sides.push(copy colors) }

// Fails if the description names a cell or a color that doesn't exist, or its sides are faulty,
// or it has half of a two-way link.
pub fn validate(board: Board, color_count: Size) fails Problem {
  claim succeeds == is_valid(board, color_count)

  for link in board.links {
    if not 0 <= link.from < board.cell_count { fail :no_such_cell(link.from) }
    if not 0 <= link.to < board.cell_count { fail :no_such_cell(link.to) }
    if link.owner is some(color) and not 0 <= color < color_count { fail :no_such_color(color) }
  }

  for special in board.specials {
    if not 0 <= special.cell < board.cell_count { fail :no_such_cell(special.cell) }
    if special.owner is some(color) and not 0 <= color < color_count { fail :no_such_color(color) }
  }

  for colors in board.interchangeable {
    for color in colors {
      if not 0 <= color < color_count { fail :no_such_color(color) }
    }
  }

  validate_sides(board, color_count)
  validate_halves(board)
}

fn validate_halves(board: Board) fails Problem {
  claim succeeds == has_whole_links(board)

  links = Set.of(board.links)
  for link in board.links {
    if link.is_two_way and not links.has(Link { ..link, from: link.to, to: link.from }) {
      fail :half_link(link.from, link.to)
    }
  }
}

fn validate_sides(board: Board, color_count: Size) fails Problem {
  claim succeeds == has_valid_sides(board, color_count)

  for number, side in board.sides {
    if side.is_empty() { fail :empty_side(number) }
    if side.size != board.sides[0].size { fail :uneven_sides(board.sides[0].size, side.size) }
    for kind, color in side {
      if not 0 <= color < color_count { fail :no_such_color(color) }
      if side[..kind].has(color) or board.sides[..number].any(earlier => earlier.has(color)) {
        fail :color_twice_in_sides(color)
      }

      if board.interchangeable.any(colors => colors.has(color)) {
        fail :interchangeable_side_color(color)
      }
    }
  }
}

pub spec fn is_valid(board: Board, color_count: Int) -> Bool {
  (every link in board.links {
    0 <= link.from < board.cell_count and 0 <= link.to < board.cell_count
  })
    and (every link in board.links {
      if link.owner is some(color) { 0 <= color < color_count }
    })
    and (every special in board.specials { 0 <= special.cell < board.cell_count })
    and (every special in board.specials {
      if special.owner is some(color) { 0 <= color < color_count }
    })
    and (every colors in board.interchangeable {
      every color in colors { 0 <= color < color_count }
    })
    and has_valid_sides(board, color_count)
    and has_whole_links(board)
}

// Each link that says it's two-way can be followed back, by one that's like it in every other way.
spec fn has_whole_links(board: Board) -> Bool {
  opaque

  every link in board.links {
    not link.is_two_way or board.links.has(Link { ..link, from: link.to, to: link.from })
  }
}

pub spec fn has_valid_sides(board: Board, color_count: Int) -> Bool {
  opaque

  every number, side in board.sides {
    side.size > 0 and side.size == board.sides[0].size and every kind, color in side {
      0 <= color < color_count
        and (every earlier in 0..kind { side[earlier] != color })
        and (every earlier in 0..number { not board.sides[earlier].has(color) })
        and every colors in board.interchangeable { not colors.has(color) }
    }
  }
}
