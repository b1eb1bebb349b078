// Boards and positions for the tests.

import random { Rng }
import symmetry { Board, Link, Move, Position, Special, Symmetries, Transform }

import ../src/factors { Factored, Factors }
import ../src/orders { Orders }
import ./model { Renaming }

// A board that's drawn freely seldom has any symmetry. So this draws a permutation first, and
// usually repeats each link and special square wherever that takes it.
pub fn random_board(edit rng: Rng, max_cells: Size, color_count: Size) -> Board {
  board = Board { cell_count: 1 + rng.below(max_cells) }
  filled_in(edit rng, board, shuffled(edit rng, color_count))
}

// The sides' colors are scattered, and any that are left over may be interchangeable.
pub fn random_board_with_sides(edit rng: Rng, max_cells: Size, color_count: Size) -> Board {
  var board = Board { cell_count: 1 + rng.below(max_cells) }
  kind_count = 1 + rng.below(color_count / 2)
  side_count = max(color_count / kind_count - rng.below(3), 2)
  all = shuffled(edit rng, color_count).map(color => Int(color))
  for side in all[..side_count * kind_count].chunks(kind_count) { board.add_side(side) }

  var colors = List.filled(color_count, Size(0))
  for side, image in shuffled(edit rng, side_count) {
    for kind, color in board.sides[side] { colors[color] = board.sides[image][kind] }
  }

  others = all[side_count * kind_count..]
  for at, image in shuffled(edit rng, others.size) { colors[others[at]] = others[image] }
  filled_in(edit rng, board, colors)
}

fn filled_in(edit rng: Rng, take bare: Board, colors: [Size]) -> Board {
  var board = bare
  (cells, color_count) = (shuffled(edit rng, board.cell_count), colors.size)
  for _ in 0..rng.below(4) {
    var link = Link { from: rng.below(cells.size), to: rng.below(cells.size), kind: rng.below(2) }
    if rng.chance(0.4) { link.owner = rng.below(color_count) }
    is_two_way = rng.chance(0.5)
    for _ in 0..repeats(edit rng) {
      if is_two_way and rng.chance(0.5) {
        board.link(link.from, link.to, link.kind, link.owner)
      } else {
        board.link_one_way(link.from, link.to, link.kind, link.owner)
        if is_two_way {
          board.link_one_way(link.to, link.from, link.kind, link.owner)
        }
      }

      link = Renaming { cells, colors }.of_link(link)
    }
  }

  for _ in 0..rng.below(3) {
    owner = if rng.chance(0.7) { some(rng.below(color_count)) } else { none }
    var special = Special { cell: rng.below(cells.size), kind: rng.below(2), owner }
    for _ in 0..repeats(edit rng) {
      board.specials.push(special)
      special = model.moved_special(special, cells, colors)
    }
  }

  for color, image in colors {
    if board.sides.any(side => side.has(color)) { continue }
    if rng.chance(0.7) { board.interchange([color, image]) }
  }

  board
}

fn repeats(edit rng: Rng) -> Int {
  if rng.chance(0.85) { 12 } else { 1 }
}

pub fn shuffled(edit rng: Rng, count: Size) -> List<Size> {
  var numbers: List<Size> = List.filled_by(count, n => n)
  rng.shuffle(edit numbers)
  numbers
}

// A 3 by 3 grid.
pub fn square(interchangeable: List<Int> = [], sides: List<List<Int>> = []) -> Board {
  var board = Board.grid(3, 3)
  if not interchangeable.is_empty() { board.interchange(interchangeable) }
  for side in sides { board.add_side(side) }
  board
}

// The first color joins the top to the bottom, and the second joins the left to the right.
pub fn hex(side: Size) -> Board {
  var board = Board.grid(side, side)
  for y in 0..side - 1 {
    for x in 1..side { board.link(y * side + x, (y + 1) * side + x - 1) }
  }

  for n in 0..side {
    for cell in [n, (side - 1) * side + n] { board.mark(cell, owner: 0) }
    for cell in [n * side, n * side + side - 1] { board.mark(cell, owner: 1) }
  }

  board.interchange([0, 1])
  board
}

// A square on which one color steps from each row to the next, and another steps back.
pub fn opposed_steps(side: Size, forward: Int, backward: Int) -> Board {
  var board = Board.grid(side, side)
  for cell in 0..side * side - side {
    board.link_one_way(cell, cell + side, owner: forward)
    board.link_one_way(cell + side, cell, owner: backward)
  }

  board
}

// Has the dark squares, and each side has a man and a king.
pub fn checkers() -> Board {
  var board = Board { cell_count: 32, sides: [[0, 1], [2, 3]] }
  for cell in 0..28 {
    (x, y) = (2 * (cell % 4) + cell / 4 % 2, cell / 4)
    for next in [x - 1, x + 1] {
      if not 0 <= next < 8 { continue }
      board.link_one_way(cell, 4 * (y + 1) + next / 2, owner: 0)
      board.link_one_way(4 * (y + 1) + next / 2, cell, owner: 2)
    }
  }

  board
}

// Each side has a pawn, a knight, a bishop, a rook, a queen and a king.
pub fn chess() -> Board {
  Board { ..opposed_steps(8, 0, 6), sides: [[0, 1, 2, 3, 4, 5], [6, 7, 8, 9, 10, 11]] }
}

// Takes each piece's color and cell.
pub fn placed<colors>(pieces: [(Int, Int)]) -> Position<colors, 1> {
  var position = Position<colors, 1> {}
  for (color, cell) in pieces { position.add(color, cell) }
  position
}

// The number has a digit for each cell, which gives it one color or leaves it empty.
pub fn numbered<colors>(number: Int, cell_count: Size) -> Position<colors, 1> {
  var position = Position<colors, 1> {}, digits = number
  for cell in 0..cell_count {
    if digits % (colors + 1) < colors { position.add(digits % (colors + 1), cell) }
    digits /= colors + 1
  }

  position
}

// No symmetry of this board moves a cell.
pub fn one_way_path(cell_count: Size) -> Board {
  var board = Board { cell_count }
  for cell in 1..cell_count { board.link_one_way(cell - 1, cell) }
  board
}

pub fn one_way_ring(cell_count: Size) -> Board {
  var board = Board { cell_count }
  for cell in 0..cell_count { board.link_one_way(cell, (cell + 1) % cell_count) }
  board
}

// A square torus whose cells are linked both ways to those that are these steps away.
pub fn stepped_torus(side: Size, steps: [(Int, Int)]) -> Board {
  var board = Board { cell_count: side * side }
  for cell in 0..board.cell_count {
    for (across, down) in steps {
      board.link(cell, (cell / side + down) % side * side + (cell + across) % side)
    }
  }

  board
}

// Two boards side by side, with the second one's cells numbered after the first one's.
pub fn beside(first: Board, second: Board) -> Board {
  var board = copy first
  board.cell_count += second.cell_count
  cells: List<Size> = List.filled_by(second.cell_count, cell => first.cell_count + cell)
  for link in second.links { board.links.push(model.moved_link(link, cells)) }
  board
}

// Sets about half of the bits, including the spare ones.
pub fn random_bits<colors, words>(edit rng: Rng) -> Position<colors, words> {
  var position = Position<colors, words> {}
  for edit bitboard in position.bits {
    for edit word in bitboard { word = rng.next() }
  }

  position
}

// Puts each color on each cell with the same chance, so a cell may hold several.
pub fn random_position<colors, words>(edit rng: Rng, cell_count: Size) -> Position<colors, words> {
  chance = rng.choice([0.02, 0.2, 0.5, 0.98]) else panic("the list isn't empty")
  var position = Position<colors, words> {}
  for color in 0..colors {
    for cell in 0..cell_count {
      if rng.chance(chance) { position.add(color, cell) }
    }
  }

  position
}

pub fn random_move(edit rng: Rng, cell_count: Size, color_count: Size) -> Move {
  Move {
    color: rng.below(color_count),
    from: if rng.chance(0.4) { some(rng.below(cell_count)) } else { none },
    to: if rng.chance(0.8) { some(rng.below(cell_count)) } else { none },
  }
}

pub fn renaming_of<colors, words>(
  symmetries: Symmetries<colors, words>,
  transform: Transform<colors>,
) -> Renaming {
  Renaming {
    cells: List.filled_by(symmetries.cell_count, cell => symmetries.apply_to_cell(transform, cell)),
    colors: List.filled_by(colors, color => symmetries.apply_to_color(transform, color)),
  }
}

pub fn shuffles_of<colors, words>(symmetries: Symmetries<colors, words>) -> List<Renaming> {
  symmetries.transforms().map(transform => renaming_of(symmetries, transform))
}

// Makes each order of the cells a base. They needn't be any board's symmetries, so none has an
// inverse.
pub fn as_bases(orders: [List<Size>]) -> Factored {
  var base_cells = Orders.new(orders[0].size)
  for cells in orders { base_cells.add(cells.map(cell => u32(cell))) }
  Factored {
    cell_count: orders[0].size,
    color_count: 0,
    stride: orders[0].size,
    base_cells,
    base_colors: Orders.new(0),
    factors: List.filled_by(orders.size, base => Factors { base: u32(base), slide: 0 }),
    inverses: [],
  }
}

// The points of a square whose lines, of every slope, wrap around. Each line has a cell too, which
// its points are linked to. The side has to be a prime.
pub fn affine_plane(side: Size) -> Board {
  points = side * side
  var board = Board { cell_count: 2 * points + side }
  for point in 0..points {
    (x, y) = (point / side, point % side)
    board.link_one_way(point, 2 * points + x)
    for slope in 0..side {
      board.link_one_way(point, points + slope * side + (y + slope * x) % side)
    }
  }

  board
}

// Adds a point where each set of an affine plane's parallel lines meet, and a line through those.
pub fn projective_plane(side: Size) -> Board {
  var board = affine_plane(side)
  (first_line, first_new) = (side * side, board.cell_count)
  board.cell_count += side + 2
  for slope in 0..=side {
    board.link_one_way(first_new + slope, board.cell_count - 1)
    for n in 0..side {
      board.link_one_way(first_new + slope, first_line + slope * side + n)
    }
  }

  board
}

// Each cell belongs to the next of some interchangeable colors.
pub fn with_alternating_owners(board: Board, color_count: Size) -> Board {
  var owned = copy board
  for cell in 0..board.cell_count { owned.mark(cell, owner: cell % color_count) }
  owned.interchange(List.filled_by(color_count, color => color))
  owned
}

// Lists placements in order, as a solver would, and sometimes adds a few other moves.
pub fn moves_to_try(edit rng: Rng, cell_count: Size, colors: Size) -> List<Move> {
  color = rng.below(colors)
  cells = shuffled(edit rng, cell_count).first_items(12).sorted()
  var moves = cells.map(cell => Move { color, to: cell })
  if rng.chance(0.5) {
    for _ in 0..3 {
      repeat = moves[rng.below(moves.size)]
      move = if rng.chance(0.3) { repeat } else { random_move(edit rng, cell_count, colors) }

      moves.insert(rng.below(moves.size + 1), move)
    }
  }

  moves
}

// Three sides each own a cell of a ring of six. A seventh color would be in no side.
pub fn ring_with_homes() -> Board {
  var board = Board { ..Board.ring(6), sides: [[0, 1], [2, 3], [4, 5]] }
  for home in [0, 2, 4] { board.mark(home, owner: home) }
  board
}
