// Permutations, for the claims. Each is a list that says where every number goes.

// A number that's outside the list stays where it is, as a spare bit does.
pub spec fn sent(images: [Int], number: Int) -> Int {
  if 0 <= number < images.size { images[number] } else { number }
}

pub spec fn is_one_to_one(images: [Int], count: Int) -> Bool {
  images.size == count and every i in 0..images.size {
    0 <= images[i] < count and every j in 0..i { images[i] != images[j] }
  }
}

pub spec fn unmoved(count: Int) -> [Int] {
  require count >= 0
  claim is_one_to_one(result, count)
  claim every n in 0..count { result[n] == n }

  range_list(0, count)
}

// Swaps each number in one list with the number at the same place in the other.
pub spec fn traded(number: Int, a: [Int], b: [Int]) -> Int {
  b.get(source(a, number)) else a.get(source(b, number)) else number
}

// Moves each number `slide` places up, and brings the last ones round to the start.
pub spec fn rotation(count: Int, slide: Int) -> [Int] {
  opaque

  require count >= 0
  claim result.size == count
  claim every n in 0..count {
    result[n] == if n + slide < count { n + slide } else { n + slide - count }
  }

  range_list(0, count).map(n => if n + slide < count { n + slide } else { n + slide - count })
}

pub spec fn composed(first: [Int], second: [Int]) -> [Int] {
  opaque

  claim result.size == first.size
  claim every n in 0..first.size { result[n] == sent(second, first[n]) }

  first.map(image => sent(second, image))
}

// Returns the number that's sent to this one, or -1 if there's none.
pub spec fn source(images: [Int], image: Int) -> Int {
  opaque

  claim -1 <= result < images.size
  claim if result >= 0 { images[result] == image } else { not images.has(image) }

  images.find(image) else -1
}

pub spec fn inverse_of(images: [Int]) -> [Int] {
  opaque

  claim result.size == images.size
  claim every n in 0..images.size { result[n] == source(images, n) }

  range_list(0, images.size).map(image => source(images, image))
}

pub spec fn undoes(backward: [Int], forward: [Int]) -> Bool {
  backward.size == forward.size and every n in 0..forward.size {
    0 <= forward[n] < backward.size and backward[forward[n]] == n
  }
}

pub proof fn inverse_undoes(images: [Int]) {
  require is_one_to_one(images, images.size)
  claim undoes(inverse_of(images), images) and undoes(images, inverse_of(images))
  claim is_one_to_one(inverse_of(images), images.size)

  pigeonhole_in_range(images, image => image, 0, images.size)
}

// Only the inverse undoes a permutation.
pub proof fn inverse_is_unique(backward: [Int], forward: [Int]) {
  require undoes(backward, forward)
  claim is_one_to_one(forward, forward.size) and is_one_to_one(backward, forward.size)
  claim undoes(forward, backward)
  claim backward == inverse_of(forward) and forward == inverse_of(backward)

  inverse_undoes(forward)
}

// If each item is moved onto an item, and no two onto the same one, then every item is reached.
pub proof fn reaches_every_item<T: Exact + Equal, K: Exact + Equal>(
  items: [T],
  key: fn(T) -> K,
  moved: fn(T) -> K,
) {
  require every item in items {
    any image in items { key(image) == moved(item) }
  }

  require every a in items {
    every b in items { moved(a) != moved(b) or a == b }
  }

  claim every image in items {
    any item in items { key(image) == moved(item) }
  }

  different = without_repeats(items)
  pigeonhole(different, moved, different.map(key))
}

spec fn without_repeats<T: Exact + Equal>(items: [T]) -> [T] {
  opaque

  claim result.all_distinct(item => item)
  claim every item in items { result.has(item) }
  claim every item in result { items.has(item) }

  last = items.last() else return []
  earlier = without_repeats(items[..items.size - 1])
  if earlier.has(last) { earlier } else { earlier + [last] }
}
