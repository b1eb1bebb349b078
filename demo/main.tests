import system { FakeLog, FakeStdout }

test "the demo finds the known answers" {
  var stdout = FakeStdout.new()
  code = with Console = edit stdout, Log = FakeLog.new() { main() }
  expect code == 0
  printed = stdout.out.utf8_lossy()
  expect printed.contains("Only 3 first moves")
  expect printed.contains("The game is a draw, which took 765 positions to find.")
}

test "each stored move is legal, and keeps the score, in every position of the game" {
  var solver = Solver { symmetries: Symmetries<2, 1>.new(Board.grid(3, 3)) }
  var waiting: List<Game> = [Game {}], seen = Set<Game>()
  while waiting.pop() is some(game) {
    if not seen.add(game) { continue }
    verdict = solver.solve(game)
    move = verdict.best_move else continue
    expect legal_moves(game).has(move)
    expect solver.solve(after(game, move)).score == -verdict.score
    waiting.extend(legal_moves(game).map(other => after(game, other)))
  }

  expect seen.size == 5478 and solver.verdicts.size == 765
}
