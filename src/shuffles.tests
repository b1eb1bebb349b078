import random { Rng }

import ../tests/samples

fn check_random_shuffles<words>(edit rng: Rng, position: Position<2, words>) {
  cell_count = rng.below(64 * words + 1)
  orders = List.filled_by(3, _ => samples.shuffled(edit rng, cell_count))
  var shuffles = Shuffles<words>.new()
  for cells in orders { shuffles.add(cells) }
  for shuffle, cells in orders {
    moved = shuffles.apply(shuffle, position)
    for cell in 0..64 * words {
      target = if cell < cell_count { cells[cell] } else { cell }
      for color in 0..2 { expect moved.has(color, target) == position.has(color, cell) }
    }
  }
}

test "the tables move each bit to its place, and leave spare bits alone" (seed: u64) {
  var rng = random.new(seed)
  narrow = samples.random_bits<2, 1>(edit rng)
  wide = samples.random_bits<2, 3>(edit rng)
  check_random_shuffles(edit rng, narrow)
  check_random_shuffles(edit rng, wide)
}

test "shuffles that scatter a byte in the same way share a table" {
  var shuffles = Shuffles<1>.new()
  for rows in 0..8 {
    shuffles.add(List.filled_by(64, cell => (cell + 8 * rows) % 64))
  }

  expect shuffles.tables.size == 8
}
