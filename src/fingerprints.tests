import random

import ../tests/samples
import ./keys { key_of }
import ./rules { Rules }
import ./search { find_symmetries }

fn finalists(shuffles: [List<Size>], position: Position<2, 2>) -> List<Size> {
  var found = List<Size>()
  fingerprints = Fingerprints.new(samples.as_bases(shuffles))
  fingerprints.each_finalist(position, shuffle => found.push(shuffle))
  if fingerprints.only_finalist(position) is some(only) { expect found == [only] }
  found.sorted()
}

fn finalists_among(shuffles: [List<Size>], position: Position<2, 2>, chosen: [Size]) -> List<Size> {
  var found = List<Size>()
  fingerprints = Fingerprints.new(samples.as_bases(shuffles))
  fingerprints.each_finalist_among(
    position,
    shuffle => chosen.has(shuffle),
    shuffle => found.push(shuffle),
  )
  found.sorted()
}

fn plain_fingerprint(cells: [Size], position: Position<2, 2>) -> Int {
  var sum = 0
  for color in 0..2 {
    var hash = 0
    for cell, image in cells {
      if position.has(color, cell) { hash ^= Int(key_of(image)) }
    }

    sum += hash * (2 * hash + 1)
  }

  sum % 65_536
}

test "the finalists are the shuffles with the least fingerprint" (seed: u64) {
  var rng = random.new(seed)
  count = rng.choice([1, 7, 8, 9, 32, 33, 64, 65, 100, 128, 129, 300, 500])
    else panic("the list isn't empty")
  cell_count = rng.choice([0, 3, 8, 9, 64, 65, 128]) else panic("the list isn't empty")
  shuffles = List.filled_by(count, _ => samples.shuffled(edit rng, cell_count))
  position = samples.random_position<2, 2>(edit rng, 128)
  prints = shuffles.map(cells => plain_fingerprint(cells, position))
  numbers: List<Size> = List.filled_by(count, shuffle => shuffle)
  expect finalists(shuffles, position) == numbers.filter(shuffle => prints[shuffle] == prints.min())

  for chance in [0.0, 0.1, 0.5, 1.0] {
    chosen = numbers.filter(_ => rng.chance(chance))
    least = chosen.map(shuffle => prints[shuffle]).min()
    expect finalists_among(shuffles, position, chosen)
      == chosen.filter(shuffle => prints[shuffle] == least)
  }
}

test "a full board has as few finalists as any other" {
  var rng = random.new(1)
  shuffles = List.filled_by(512, _ => samples.shuffled(edit rng, 64))
  var total = 0
  for _ in 0..20 {
    bits = rng.next()
    total += finalists(shuffles, Position { bits: [[bits, 0], [~bits, 0]] }).size
  }

  expect total <= 22
}

test "a lone finalist is found the quick way" {
  var rng = random.new(1)
  shuffles = List.filled_by(each(8, 20, 50, 100, 200, 300), _ => samples.shuffled(edit rng, 100))
  position = samples.random_bits<2, 2>(edit rng)
  only = Fingerprints.new(samples.as_bases(shuffles)).only_finalist(position)
  expect only is some(shuffle) and finalists(shuffles, position) == [shuffle]
}

test "two shuffles that tie are both finalists, in the same lane or the same vector" {
  var rng = random.new(1)
  count = each(8, 32, 64, 128, 200, 300, 600)
  var shuffles = List.filled_by(count, _ => samples.shuffled(edit rng, 24))
  position = samples.random_bits<2, 2>(edit rng)
  shuffles.sort_by_int(cells => plain_fingerprint(cells, position))
  (first, second) = (3, min(3 + each(1, 32, 64, 256), count - 1))
  shuffles.swap(0, first)
  shuffles[second] = shuffles[first]
  expect finalists(shuffles, position) == [first, second]
  expect finalists_among(shuffles, position, [0, first, second]) == [first, second]
  expect finalists_among(shuffles, position, [0, second]) == [second]
}

test "a stride is only used if a position's lookups then fit in their room" {
  stride = each(1..=12)
  board = samples.one_way_ring(64 * stride)
  rules = Rules.new(board, 1)
  group = find_symmetries(rules, 1000) else panic("it has at most 768")
  prints = WidePrints.new(Factored.new(group, (other, _) => other == stride))
  fits = prints.fits(group.size, board.cell_count.ceil_div(64))
  expect fits or not is_useful_stride(stride, 64, 2048)
}

// Unused lanes get this fingerprint too, and mustn't be taken for shuffles.
test "the least fingerprint may be the greatest number" {
  var rng = random.new(1), position = Position<2, 2> {}
  cells: List<Size> = List.filled_by(64, cell => cell)
  while plain_fingerprint(cells, position) != 65_535 {
    position = samples.random_bits<2, 2>(edit rng)
  }

  numbers: List<Size> = List.filled_by(each(70, 140), shuffle => shuffle)
  expect finalists(List.filled(numbers.size, cells), position) == numbers
  expect finalists_among(List.filled(numbers.size, cells), position, numbers) == numbers
}
