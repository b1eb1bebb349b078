import random { Rng }

import ../tests/samples

fn check_shuffles<words>(orders: [List<Size>], max_bytes: Size, edit rng: Rng) -> Shuffles<words> {
  cell_count = orders[0].size
  factored = samples.as_bases(orders)
  shuffles = Shuffles<words>.new(factored, max_bytes) else panic("they fit")
  position = samples.random_bits<2, words>(edit rng)
  for shuffle, cells in orders {
    moved = shuffles.apply(factored, u32(shuffle), position)
    for cell in 0..64 * words {
      target = if cell < cell_count { cells[cell] } else { cell }
      for color in 0..2 { expect moved.has(color, target) == position.has(color, cell) }
    }
  }

  shuffles
}

fn check_random_shuffles<words>(edit rng: Rng) {
  cell_count = rng.below(64 * words + 1)
  orders = List.filled_by(3, _ => samples.shuffled(edit rng, cell_count))
  _ = check_shuffles<words>(orders, 1 << 30, edit rng)

  // With repeats, there are too many for each to have its own tables.
  if words <= 2 and cell_count > 8 {
    many = orders.repeat(12)
    expect check_shuffles<words>(
      many,
      2200 * 3 * 2 * cell_count.ceil_div(8) + 20_000,
      edit rng,
    ).tables is :shared(_)
  }
}

test "the tables move each bit to its place, and leave spare bits alone" (seed: u64) {
  var rng = random.new(seed)
  check_random_shuffles<1>(edit rng)
  check_random_shuffles<2>(edit rng)
  check_random_shuffles<3>(edit rng)
  check_random_shuffles<9>(edit rng)
}

fn transposed(side: Size) -> List<Size> {
  List.filled_by(side * side, cell => cell % side * side + cell / side)
}

test "a shuffle gets its own tables unless a byte's cells land on the same bit of two words" {
  var rng = random.new(1)
  expect check_shuffles<6>([transposed(19)], 1 << 30, edit rng).tables is :own(_)
  expect check_shuffles<4>([transposed(16)], 1 << 30, edit rng).tables is :shared(_)
}

test "shuffles that scatter a byte in the same pattern share a table, if room is short" {
  var rng = random.new(1)
  orders: List<List<Size>> =
    List.filled_by(8, rows => List.filled_by(64, cell => (cell + 8 * rows) % 64))

  shuffles = check_shuffles<1>(orders, 4096, edit rng)
  expect shuffles.tables is :shared(tables) and tables.table_count() == 1
}
