// Permutations, for the claims. Each is a list that says where every number goes.

// A number that's outside the list stays where it is, as a spare bit does.
pub spec fn sent(images: [Int], number: Int) -> Int {
  if 0 <= number < images.size { images[number] } else { number }
}

pub spec fn is_one_to_one(images: [Int], count: Int) -> Bool {
  images.size == count and every i in 0..images.size {
    0 <= images[i] < count and every j in 0..i { images[i] != images[j] }
  }
}
