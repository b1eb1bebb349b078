// Times reducing numbered tiles against the same tiles colored in pairs, on one core. It exits with
// 1 if they take more than a few times as long.

import random
import symmetry { Board, Position, Symmetries }

// This leaves room for a busy machine.
const max_ratio = 8

const batch_size = 1000
const batch_count = 20

fn main() -> u8 {
  results = [
    compare<25>("5x5 torus", Board.torus(5, 5)),
    compare<25>("5x5 torus, homes", with_homes(Board.torus(5, 5))),
    compare<16>("4x4 torus", Board.torus(4, 4)),
    compare<20>("ring of 20", Board.ring(20)),
  ]

  if results.has(false) { 1 } else { 0 }
}

// The tiles are all interchangeable, and each owns a square.
fn with_homes(board: Board) -> Board {
  var owned = copy board
  for cell in 0..board.cell_count { owned.mark(cell, owner: cell) }
  owned.interchange(List.filled_by(board.cell_count, color => color))
  owned
}

// Returns whether the numbered tiles are quick enough, both with a mover and without.
fn compare<colors>(name: Str, board: Board) -> Bool {
  symmetries = Symmetries<colors, 1>.new(board)
  var rng = random.new(1), checksum: u64 = 0
  var cells = List.filled_by(board.cell_count, cell => cell)
  var numbered = List<Position<colors, 1>>(), paired = List<Position<colors, 1>>()
  for _ in 0..batch_size * batch_count {
    rng.shuffle(edit cells)
    numbered.push(tiled(cells, 1))
    paired.push(tiled(cells, 2))
  }

  var line = name.pad_end(34), is_quick = true
  for has_mover in [false, true] {
    // The two take turns, and the best batch of each counts, so other programs matter little.
    var slow = Int.max_value(), quick = Int.max_value()
    for start in 0..numbered.size by batch_size {
      end = start + batch_size
      slow = min(slow, time(edit checksum, symmetries, numbered[start..end], has_mover))
      quick = min(quick, time(edit checksum, symmetries, paired[start..end], has_mover))
    }

    line.add(
      (if has_mover { "with a mover " } else { "" }) + "{slow} ns against {quick}".pad_end(24)
    )
    if slow > max_ratio * quick { is_quick = false }
  }

  // Printing the checksum keeps the work from being optimized away.
  Console.print("{line}({u8.wrap(checksum).hex(2)})" + if is_quick { "" } else { "  too slow" })
  is_quick
}

// Puts a tile on each of the cells, and gives this many in a row the same color.
fn tiled<colors>(cells: [Int], per_color: Int) -> Position<colors, 1> {
  var position = Position<colors, 1> {}
  for tile, cell in cells { position.add(tile / per_color, cell) }
  position
}

// Returns the nanoseconds that a position takes.
fn time<colors>(
  edit checksum: u64,
  symmetries: Symmetries<colors, 1>,
  positions: [Position<colors, 1>],
  has_mover: Bool,
) -> Int {
  start = Clock.monotonic()
  for position in positions {
    reduced = if has_mover {
      symmetries.reduce_for_mover(position, 0) catch _ {
        panic("the first player is never refused")
      }
    } else {
      symmetries.reduce(position)
    }

    for bitboard in reduced.representative.bits { checksum = checksum *% 31 +% bitboard[0] }
  }

  (Clock.monotonic() - start).micros() * 1000 / positions.size
}
