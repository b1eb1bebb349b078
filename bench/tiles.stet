// Times reducing numbered tiles against the same tiles colored in pairs, on one core. It exits with
// 1 if they take more than a few times as long.

import random
import symmetry { Board, Position, Symmetries }

// This leaves room for a busy machine.
const max_ratio = 8

const batch_size = 250
const batch_count = 80

// These are the ways that a puzzle's positions may differ from a board that's full of numbered
// tiles.
type Layout = full | one_blank | two_blanks | first_color_everywhere | spare_bit

fn main() -> u8 {
  results = [
    compare_all<25>("5x5 torus", Board.torus(5, 5)),
    compare_all<25>("5x5 grid", Board.grid(5, 5)),
    compare_all<16>("4x4 torus", Board.torus(4, 4)),
    compare_all<20>("ring of 20", Board.ring(20)),
    compare_all<25>("ring of 24 in 25 colors", Board.ring(24)),
    compare_all<20>("4x4 torus in 20 colors", Board.torus(4, 4)),
  ]

  if results.has(false) { 1 } else { 0 }
}

fn compare_all<colors>(name: Str, board: Board) -> Bool {
  var is_quick = true
  twins = Board { ..board, interchangeable: [[colors - 2, colors - 1]] }
  for layout in Layout.all {
    results = [
      compare<colors>("{name}, {layout.name}", board, layout),
      compare<colors>("{name}, {layout.name}, homes", with_homes(board, colors), layout),
      compare<colors>("{name}, {layout.name}, twins", twins, layout),
    ]

    if results.has(false) { is_quick = false }
  }

  is_quick
}

// The tiles are all interchangeable, and each owns a square.
fn with_homes(board: Board, color_count: Size) -> Board {
  var owned = copy board
  tiles = List.filled_by(board.cell_count, tile => color_count - board.cell_count + tile)
  for cell, owner in tiles { owned.mark(cell, owner: owner) }
  owned.interchange(tiles)
  owned
}

// Returns whether the numbered tiles are quick enough, both with a mover and without.
fn compare<colors>(name: Str, board: Board, layout: Layout) -> Bool {
  symmetries = Symmetries<colors, 1>.new(board)
  var rng = random.new(1), checksum: u64 = 0
  var cells = List.filled_by(board.cell_count, cell => cell)
  var numbered = List<Position<colors, 1>>(), paired = List<Position<colors, 1>>()
  for _ in 0..batch_size * batch_count {
    rng.shuffle(edit cells)
    numbered.push(tiled(cells, 1, layout))
    paired.push(tiled(cells, 2, layout))
  }

  var line = name.pad_end(56), is_quick = true
  for has_mover in [false, true] {
    // The two take turns, and the best batch of each counts, so other programs matter little.
    var slow = Int.max_value(), quick = Int.max_value()
    for start in 0..numbered.size by batch_size {
      end = start + batch_size
      slow = min(slow, time(edit checksum, symmetries, numbered[start..end], has_mover))
      quick = min(quick, time(edit checksum, symmetries, paired[start..end], has_mover))
    }

    line.add(
      (if has_mover { "with a mover " } else { "" }) + "{slow} ns against {quick}".pad_end(24)
    )
    if slow > max_ratio * quick { is_quick = false }
  }

  // Printing the checksum keeps the work from being optimized away.
  Console.print("{line}({u8.wrap(checksum).hex(2)})" + if is_quick { "" } else { "  too slow" })
  is_quick
}

// Puts a tile on each of the cells, and gives this many in a row the same color. Any colors that
// the numbered tiles don't need come first.
fn tiled<colors>(cells: [Int], per_color: Int, layout: Layout) -> Position<colors, 1> {
  var position = Position<colors, 1> {}
  first = colors - cells.size
  for tile, cell in cells { position.add(first + tile / per_color, cell) }
  match layout {
    :full => {}
    :one_blank => position.remove(first, cells[0])
    :two_blanks => for tile in [3, 7] { position.remove(first + tile / per_color, cells[tile]) }
    :first_color_everywhere => for cell in cells { position.add(0, cell) }
    :spare_bit => position.add(first, cells.size)
  }

  position
}

// Returns the nanoseconds that a position takes.
fn time<colors>(
  edit checksum: u64,
  symmetries: Symmetries<colors, 1>,
  positions: [Position<colors, 1>],
  has_mover: Bool,
) -> Int {
  start = Clock.monotonic()
  for position in positions {
    reduced = if has_mover {
      symmetries.reduce_for_mover(position, 0) catch _ {
        panic("the first player is never refused")
      }
    } else {
      symmetries.reduce(position)
    }

    for bitboard in reduced.representative.bits { checksum = checksum *% 31 +% bitboard[0] }
  }

  (Clock.monotonic() - start).micros() * 1000 / positions.size
}
