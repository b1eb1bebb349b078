// Times a solver's work on random games, on one core. The checksums go to standard output, so that
// `stet profile` can compare two builds, and the times go to standard error.
//
// With arguments, it runs only the boards that they name.

import random
import symmetry { Board, Move, Position, Symmetries }

fn main() {
  time<1>("grid8", Board.grid(8, 8), 10_000_000)
  time<2>("hex11", hex(11), 3_000_000)
  time<6>("grid19", Board.grid(19, 19), 1_000_000)
  time<1>("ring24", Board.ring(24), 5_000_000)
  time<1>("torus8", Board { ..Board.torus(8, 8), interchangeable: [[0, 1]] }, 2_000_000)
  time<6>("torus19", Board.torus(19, 19), 50_000)
}

// The first color joins the top to the bottom, and the second joins the left to the right.
fn hex(side: Size) -> Board {
  var board = Board.grid(side, side)
  for y in 0..side - 1 {
    for x in 1..side { board.link(y * side + x, (y + 1) * side + x - 1) }
  }

  for n in 0..side {
    for cell in [n, (side - 1) * side + n] { board.mark(cell, owner: 0) }
    for cell in [n * side, n * side + side - 1] { board.mark(cell, owner: 1) }
  }

  board.interchange([0, 1])
  board
}

fn time<words>(name: Str, board: Board, position_count: Size) {
  if not Env.args().is_empty() and not Env.args().any(arg => arg == name) { return }
  start = Clock.monotonic()
  symmetries = Symmetries<2, words>.new(board)
  compiled = Clock.monotonic()
  Console.print("{name} {play(symmetries, position_count).hex(16)}")
  Log.line(
    "{name}: {(compiled - start).micros()} us to compile, {(Clock.monotonic() - compiled).ms()} ms to play"
  )
}

// Plays games from the empty board until two thirds of it is filled, and returns a checksum.
fn play<words>(symmetries: Symmetries<2, words>, position_count: Size) -> u64 {
  cell_count = symmetries.cell_count
  var rng = random.new(1), checksum: u64 = 0
  var position = Position<2, words> {}, stones = 0

  // The cells that have been played come first.
  var cells = List.filled_by(cell_count, cell => cell)
  for count in 0..position_count {
    color = stones % 2
    cells.swap(stones, stones + rng.below(cell_count - stones))
    reduced = symmetries.reduce(position)
    for bitboard in reduced.representative.bits {
      for word in bitboard { checksum +%= word }
    }

    move = symmetries.restore_move(reduced.transform, Move { color, to: cells[stones] })
    checksum = checksum.rotate_left(1) +% u64(2 * (move.to else 0) + move.color)
    if count % 10 == 0 {
      choices = symmetries.distinct_moves(position, placements(position, cell_count, color))
      checksum +%= u64(choices.size * (choices.last()?.to else 0))
    }

    if stones < cell_count * 2 / 3 {
      position.add(color, cells[stones])
      stones += 1
    } else {
      (position, stones) = (Position {}, 0)
    }
  }

  checksum
}

fn placements<words>(position: Position<2, words>, cell_count: Size, color: Int) -> List<Move> {
  var moves = List<Move>()
  moves.reserve(cell_count)
  for word in 0..words {
    var empty = ~(position.bits[0][word] | position.bits[1][word])
    while empty != 0 {
      cell = 64 * word + empty.trailing_zeros()
      if cell >= cell_count { break }
      moves.push(Move { color, to: cell })
      empty &= empty - 1
    }
  }

  moves
}
