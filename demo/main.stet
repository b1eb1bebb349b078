// Solves tic-tac-toe, looking at only one of each set of symmetric positions.

import symmetry { Board, Move, Position, Symmetries }

// There are two colors, and nine cells fit in one word.
type Game = Position<2, 1>

const lines = [
  [0, 1, 2],
  [3, 4, 5],
  [6, 7, 8],
  [0, 3, 6],
  [1, 4, 7],
  [2, 5, 8],
  [0, 4, 8],
  [2, 4, 6],
]

// The score is 1 if the player to move can win, 0 for a draw and -1 for a loss.
data Verdict { score: Int, best_move: Move? = none }

// It only has verdicts for representatives.
type Solver { symmetries: Symmetries<2, 1>, verdicts: Map<Game, Verdict> = Map() }

// allow(may-not-terminate): Each call fills another of the nine cells.
fn Solver.solve(edit self, game: Game) -> Verdict {
  reduced = @symmetries.reduce(game)
  if not @verdicts.has(reduced.representative) {
    @verdicts[reduced.representative] = @search(reduced.representative)
  }

  // The stored move is for the representative, so it has to be translated back.
  verdict = @verdicts[reduced.representative]
  best_move = verdict.best_move.map(move => @symmetries.restore_move(reduced.transform, move))
  Verdict { ..verdict, best_move }
}

fn Solver.search(edit self, game: Game) -> Verdict {
  if lines.any(line => line.all(cell => game.has(1 - mover(game), cell))) {
    return Verdict { score: -1 }
  }

  choices = @symmetries.distinct_moves(game, legal_moves(game))
  verdicts =
    choices.map(move => Verdict { score: -@solve(after(game, move)).score, best_move: move })
  verdicts.max_by(verdict => verdict.score) else Verdict { score: 0 }
}

fn mover(game: Game) -> Int { (game.bits[0][0] | game.bits[1][0]).count_ones() % 2 }

fn legal_moves(game: Game) -> List<Move> {
  var moves = List<Move>()
  for cell in 0..9 {
    if mark_at(game, cell) is none { moves.push(Move { color: mover(game), to: cell }) }
  }

  moves
}

fn after(game: Game, move: Move) -> Game {
  var next = game
  if move.to is some(cell) { next.add(move.color, cell) }
  next
}

fn mark_at(game: Game, cell: Int) -> Str? {
  if game.has(0, cell) { "X" } else if game.has(1, cell) { "O" } else { none }
}

fn print_side_by_side(games: [Game]) {
  for row in 0..3 {
    parts = games.map(game => {
      [0, 1, 2].map(column => mark_at(game, 3 * row + column) else ".").join(" ")
    })

    Console.print("  " + parts.join("    "))
  }
}

fn main() {
  var solver = Solver { symmetries: Symmetries<2, 1>.new(Board.grid(3, 3)) }
  Console.print("The board has {solver.symmetries.transforms().size} symmetries.")

  start = Game {}
  openings = solver.symmetries.distinct_moves(start, legal_moves(start))
  Console.print("Only {openings.size} first moves are really different:")
  print_side_by_side(openings.map(move => after(start, move)))

  outcome = ["a loss", "a draw", "a win"][solver.solve(start).score + 1]
  Console.print("The game is {outcome}, which took {solver.verdicts.size} positions to find.")

  Console.print("These four share one entry, and each gets its own winning move:")
  var games = List<Game>()
  for (x, o) in [(0, 1), (2, 5), (8, 7), (6, 3)] {
    games.push(after(after(start, Move { color: 0, to: x }), Move { color: 1, to: o }))
  }

  print_side_by_side(games)
  Console.print("")
  print_side_by_side(games.map(game => {
    after(game, solver.solve(game).best_move else panic("the game isn't over"))
  }))
}
