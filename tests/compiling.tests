// Compiling a board: the transforms that it gives, and its limits.

import random
import sim
import symmetry { Board, Position, Problem, Symmetries }
import tasks

import ./model
import ./samples

test "each transform is an allowed symmetry, and can be undone" (seed: u64) {
  var rng = random.new(seed)
  board = samples.random_board(edit rng, 5, 3)
  symmetries = Symmetries<3, 1>.new(board)
  position = samples.random_bits<3, 1>(edit rng)
  allowed = model.all_symmetries(board, 3).map(renaming => renaming.of_position(position))
  expect symmetries.apply(symmetries.transforms()[0], position) == position
  for transform in symmetries.transforms() {
    image = symmetries.apply(transform, position)
    expect allowed.has(image)
    expect symmetries.restore(transform, image) == position
  }
}

test "a transform that this board doesn't have causes a panic" {
  sim.allow_panics(1)
  square = Symmetries<2, 1>.new(Board.grid(8, 8))
  foreign = Symmetries<2, 1>.new(Board.torus(8, 8)).transforms()[8]
  expect tasks.isolated(() => square.restore(foreign, Position {})) fails tasks.StopReport {
    reason: :panic,
    ..,
  }
}

test "a Go stone goes to its eight places" {
  go = Symmetries<2, 6>.new(Board.grid(19, 19))
  var position = Position<2, 6> {}
  position.add(1, 2 * 19 + 3)
  images = go.transforms().map(transform => go.apply(transform, position))
  expect images.size == 8
  for (x, y) in [(3, 2), (15, 2), (3, 16), (15, 16), (2, 3), (16, 3), (2, 15), (16, 15)] {
    expect images.count(image => image.has(1, y * 19 + x)) == 1
  }
}

test "a board has to fit in its positions" {
  expect Symmetries<2, 1>.new(Board.grid(8, 8)).cell_count == 64
  expect Symmetries<2, 1>.new(Board.grid(13, 5)) fails Problem.too_few_words(2)
  expect Symmetries<2, 1>.new(Board { cell_count: 64_000_000_001 }) fails :too_few_words(
    1_000_000_001
  )
}

test "a board whose tables would be too large is refused" {
  expect Symmetries<2, 1>.new(Board { cell_count: 20 }) fails :tables_too_large(1_073_741_824)

  // A chessboard needs about 56 KB. The first limit stops the search, and the second stops the
  // building of the tables.
  expect Symmetries<2, 1>.new(Board.grid(8, 8), 200_000) succeeds
  limit = each(1_000, 50_000)
  expect Symmetries<2, 1>.new(Board.grid(8, 8), limit) fails :tables_too_large(limit)
}

// The test fails if this takes more than `memory`, even for a moment.
fn compile_within(memory: Int, board: Board, max_bytes: Size) {
  tasks.isolated(limits: tasks.Limits { memory }, () => {
    _ = Symmetries<2, 32>.new(board, max_bytes)
  })
}

test "a large board with no links is refused before it has passed its limit" {
  expect compile_within(
    4_000_000,
    Board { cell_count: 2000 },
    4_000_000,
  ) fails Problem.tables_too_large(4_000_000)
}

test "compiling takes at most max_bytes, and some room for the description" (seed: u64) {
  var rng = random.new(seed)
  (width, height) = (1 + rng.below(12), 1 + rng.below(12))
  var board = match rng.below(4) {
    0 => Board.grid(width, height)
    1 => Board.torus(width, height)
    2 => samples.one_way_ring(width * height)
    else => Board { cell_count: 4 * width * height }
  }

  board = samples.beside(board, samples.one_way_ring(rng.below(4)))
  for cell in 0..rng.below(2) * rng.below(400) {
    board.mark(board.cell_count, cell)
    board.cell_count += 1
  }

  description = 20_000 + 400 * (board.cell_count + board.links.size + board.specials.size)

  // The tightest limit that a board fits in is the likeliest to be passed.
  var max_bytes = 10_000
  while max_bytes < 4_000_000 {
    compile_within(max_bytes + description, board, max_bytes) catch :tables_too_large(_) {
      max_bytes += max_bytes / 2
      continue
    }

    break
  }
}

test "links with owners take no more than their room in the description" {
  var board = Board { cell_count: each(65, 100, 129), sides: [[0], [1]] }
  steps = each(16, 17, 32, 33)
  for cell in 0..board.cell_count {
    board.mark(cell, cell)
    for step in 1..=steps {
      board.link_one_way(cell, (cell + step) % board.cell_count, owner: step % 2)
    }
  }

  description = 20_000 + 400 * (board.cell_count + board.links.size + board.specials.size)
  expect compile_within(200_000 + description, board, 200_000) succeeds
}

test "a board that's refused as too large fits once the limit is raised" {
  set_time_limit(120s)

  board = Board.torus(36, 36)
  expect Symmetries<2, 21>.new(board) fails :tables_too_large(1_073_741_824)
  expect Symmetries<2, 21>.new(board, max_bytes: 2 << 30).transforms().size == 10_368
}
