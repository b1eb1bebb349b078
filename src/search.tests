import random { Rng }
import tasks

import ../tests/model { Renaming }
import ../tests/samples
import ./board { Board }

fn list_symmetries(rules: Rules, limit: u32) -> List<Renaming>? {
  group = try find_symmetries(rules, limit)
  List.filled_by(group.size, number => {
    symmetry = group.symmetry(number)
    Renaming {
      cells: symmetry.cells.map(it => Size(it)),
      colors: symmetry.colors.map(it => Size(it)),
    }
  })
}

fn count(board: Board, limit: u32 = 100_000) -> Int? {
  list_symmetries(Rules.new(board, 2), limit)?.size
}

test "it finds each rearrangement that trying every permutation does, once" (seed: u64) {
  var rng = random.new(seed)
  board = samples.random_board(edit rng, 6, 3)
  expected = model.all_symmetries(board, 3)
  found = list_symmetries(Rules.new(board, 3), 720) else panic("6 cells have 720 orders")
  expect found.map(it => it.cells).sorted() == Set.of(expected.map(it => it.cells)).keys().sorted()
  expect found.all(it => expected.has(it))
  expect found[0]
    == Renaming { cells: List.filled_by(board.cell_count, cell => cell), colors: [0, 1, 2] }
}

test "familiar boards have their known numbers of symmetries" {
  expect count(Board { cell_count: 0 }) == 1
  expect count(Board.grid(8, 8)) == 8
  expect count(Board.grid(7, 6)) == 4
  expect count(Board.ring(100)) == 200
  expect count(samples.one_way_ring(100)) == 100
  expect count(Board.torus(5, 7)) == 4 * 35
  expect count(Board.torus(8, 8)) == 8 * 64
  expect count(Board.torus(4, 4)) == 384  // Its links make it a four-dimensional cube.
  expect count(samples.hex(5)) == 4
  expect count(Board { ..samples.hex(5), interchangeable: [] }) == 2
}

test "it backtracks where refining can't tell cells apart" {
  expect count(samples.beside(Board.ring(6), samples.beside(Board.ring(3), Board.ring(3)))) == 864

  // These two look alike even after a cell is pinned. The first is Shrikhande's graph.
  shrikhande = samples.stepped_torus(4, [(1, 0), (0, 1), (1, 1)])
  var rooks = samples.stepped_torus(4, [(1, 0), (2, 0), (0, 1), (0, 2)])
  expect count(shrikhande) == 192
  expect count(rooks) == 1152
  for cell in 0..4 { rooks.mark(cell, cell) }
  expect count(samples.beside(rooks, shrikhande)) == 6 * 192
}

test "the numbering of the cells doesn't change how many there are" (seed: u64) {
  var rng = random.new(seed)
  board = samples.stepped_torus(4, [(1, 0), (0, 1), (1, 1)])
  cells = samples.shuffled(edit rng, 16)
  expect count(Board { ..board, links: board.links.map(it => model.moved_link(it, cells)) }) == 192
}

test "it gives up only when there are more than the limit" {
  expect count(Board.torus(5, 5), 200) == 200
  expect count(Board.torus(5, 5), 199) is none
  expect count(Board.ring(1), 0) is none
  expect count(Board { cell_count: 64 }) is none
}

// The two graphs have 221,184 symmetries together, so this tries the search without listing them.
test "a branch that looks right at first is abandoned, and the next is tried" (seed: u64) {
  var rng = random.new(seed)
  shrikhande = samples.stepped_torus(4, [(1, 0), (0, 1), (1, 1)])
  both = samples.beside(shrikhande, samples.stepped_torus(4, [(1, 0), (2, 0), (0, 1), (0, 2)]))
  cells = samples.shuffled(edit rng, 32)
  rules = Rules.new(Board { ..both, links: both.links.map(it => model.moved_link(it, cells)) }, 0)
  search = Search.new(rules, 32) else panic("no cell is pinned twice")
  Level { partition, class } = search.path[0]
  pin = partition.members(class)[0]
  target = rng.below(32)
  found = search.complete(1, partition.pinning(search.graph, u32(target)))
  is_in_same_graph = cells[..16].has(pin) == cells[..16].has(target)
  expect found.map(mapping => Int(mapping[pin]))
    == if is_in_same_graph { some(target) } else { none }
}

fn count_promptly(board: Board) -> Int? {
  tasks.isolated(limits: tasks.Limits { cpu: :total(5s) }, () => {
    find_symmetries(Rules.new(board, 2), u32.max_value()).map(group => Int(group.size))
  })
}

test "the 49 points and 56 lines of an affine plane are searched promptly" {
  expect count_promptly(samples.affine_plane(7)) == 98_784
}

// Refining tells little about these boards. Each comes with its number of symmetries.
fn very_regular_board(edit rng: Rng) -> (Board, Int) {
  n = rng.choice([3, 5, 7, 11]) else panic("the list isn't empty")
  shrikhande = samples.stepped_torus(4, [(1, 0), (0, 1), (1, 1)])
  match rng.below(4) {
    0 => (samples.affine_plane(n), n * n * (n * n - 1) * (n * n - n))
    1 => (samples.projective_plane(n), n.pow(3) * (n.pow(3) - 1) * (n * n - 1))
    2 => (
      samples.beside(shrikhande, samples.stepped_torus(4, [(1, 0), (2, 0), (0, 1), (0, 2)])),
      192 * 1152,
    )
    else => {
      // This is a Latin square, whose cells are linked if they share a row, a column or a symbol.
      steps = [1, 2, 3].flat_map(far => [(far, 0), (0, far), (far, far)])
      (samples.stepped_torus(7, steps), 1764)
    }
  }
}

test "a very regular board is searched promptly, in any numbering and beside another" (seed: u64) {
  var rng = random.new(seed)
  (regular, expected) = very_regular_board(edit rng)
  ring_size = rng.below(20)
  board = samples.beside(regular, samples.one_way_ring(ring_size))
  cells = samples.shuffled(edit rng, board.cell_count)
  expect count_promptly(Board {
    ..board,
    links: board.links.map(it => model.moved_link(it, cells)),
  }) == expected * max(ring_size, 1)
}

// Every cell is linked to every other, so only whose link goes where tells them apart.
test "a board whose links differ only in their owners is searched promptly" {
  var board = Board { cell_count: 31 }
  for cell in 0..31 {
    for step in 1..31 {
      board.link_one_way(cell, (cell + step) % 31, owner: Int(step > 15))
    }
  }

  board.interchange([0, 1])
  expect count_promptly(board) == 62
}
