// Times compiling and reducing on several boards, on one core.

import random { Rng }
import symmetry { Board, Position, Reduced, Symmetries }

// There are too many different positions for the processor to learn their branches.
const batch_size = 100_000

fn main() {
  time<2, 1>("3x3", Board.grid(3, 3), 6)
  time<2, 1>("8x8", Board.grid(8, 8), 32)
  time<2, 1>("8x8, 3 stones", Board.grid(8, 8), 3)
  time<2, 1>("8x8, 2 swapping colors", with_swaps(Board.grid(8, 8), 2), 32)
  time<4, 1>("8x8, 4 swapping colors", with_swaps(Board.grid(8, 8), 4), 32)
  time<6, 1>("8x8, 6 swapping colors", with_swaps(Board.grid(8, 8), 6), 32)
  time<12, 1>("8x8, 12 swapping colors", with_swaps(Board.grid(8, 8), 12), 32)
  time<9, 2>("9x9, 9 swapping colors", with_swaps(Board.grid(9, 9), 9), 45)
  time<4, 1>("checkers", checkers(), 16)
  time<12, 1>("chess", chess(), 24)
  time<6, 1>(
    "8x8, 3 swapping sides",
    Board { ..Board.grid(8, 8), sides: [[0, 1], [2, 3], [4, 5]] },
    32,
  )
  time<2, 1>("ring of 24", Board.ring(24), 12)
  time<2, 1>("6x6 torus", Board.torus(6, 6), 18)
  time<2, 1>("8x8 torus", Board.torus(8, 8), 32)
  time<2, 1>("8x8 torus, 3 stones", Board.torus(8, 8), 3)
  time<2, 2>("9x9", Board.grid(9, 9), 40)
  time<2, 6>("19x19", Board.grid(19, 19), 180)
  time<2, 6>("19x19 torus", Board.torus(19, 19), 180)
}

fn with_swaps(board: Board, color_count: Size) -> Board {
  Board { ..board, interchangeable: [List.filled_by(color_count, color => color)] }
}

fn checkers() -> Board {
  var board = Board { cell_count: 32, sides: [[0, 1], [2, 3]] }
  for cell in 0..28 {
    (x, y) = (2 * (cell % 4) + cell / 4 % 2, cell / 4)
    for next in [x - 1, x + 1] {
      if 0 <= next < 8 { add_steps(edit board, cell, 4 * (y + 1) + next / 2) }
    }
  }

  board
}

fn chess() -> Board {
  var board = Board { ..Board.grid(8, 8), sides: [[0, 1, 2, 3, 4, 5], [6, 7, 8, 9, 10, 11]] }
  for cell in 0..56 { add_steps(edit board, cell, cell + 8) }
  board
}

// The first side's first kind of piece steps one way, and the second side's steps back.
fn add_steps(edit board: Board, from: Int, to: Int) {
  board.link_one_way(from, to, owner: board.sides[0][0])
  board.link_one_way(to, from, owner: board.sides[1][0])
}

fn time<colors, words>(name: Str, board: Board, stones: Size) {
  start = Clock.monotonic()
  symmetries = Symmetries<colors, words>.new(board)
  compile_time = Clock.monotonic() - start

  var rng = random.new(1), checksum: u64 = 0
  positions = List.filled_by(batch_size, _ => scatter<colors, words>(edit rng, board, stones))
  players: List<Int> = [0] + (board.sides + board.interchangeable).flat_map(listed => listed)
  movers = List.filled_by(batch_size, _ => players[rng.below(players.size)])
  plain = rate(edit checksum, positions, (_, position) => symmetries.reduce(position))
  for_mover = rate(edit checksum, positions, (at, position) => {
    symmetries.reduce_for_mover(position, movers[at]) catch _ { panic("these players are alike") }
  })

  columns = [
    "{symmetries.transforms().size} symmetries".pad_start(16),
    "{compile_time.ms()} ms to compile".pad_start(19),
    "{plain.with_commas()} a second".pad_start(22),
    "{for_mover.with_commas()} with a mover".pad_start(26),
    "  ({u8.wrap(checksum).hex(2)})",  // Printing this keeps the work from being optimized away.
  ]

  Console.print(name.pad_end(23) + columns.join(""))
}

// Returns how many positions are reduced in a second.
fn rate<colors, words>(
  edit checksum: u64,
  positions: [Position<colors, words>],
  reduce: fn(Int, Position<colors, words>) -> Reduced<colors, words>,
) -> Int {
  start = Clock.monotonic()
  var count = 0
  while Clock.monotonic() - start < 1s {
    first = count % batch_size
    for at, position in positions[first..first + 1000] {
      for bitboard in reduce(first + at, position).representative.bits {
        for word in bitboard { checksum +%= word }
      }
    }

    count += 1000
  }

  count * 1_000_000 / (Clock.monotonic() - start).micros()
}

// The colors take turns to put stones on different cells.
fn scatter<colors, words>(edit rng: Rng, board: Board, stones: Size) -> Position<colors, words> {
  var position = Position<colors, words> {}
  for turn, cell in rng.sample(List.filled_by(board.cell_count, cell => cell), stones) {
    position.add(turn % colors, cell)
  }

  position
}
