// Permutations of the same size, laid end to end.
//
// The tables rely on this type's claim, and not on a `proved require`. If any `pub` function in the
// package has one of those, every program that imports it has to repeat all of its proofs.

import ./permutations { is_one_to_one }

pub type Orders { pub readonly count: Size, pub readonly size: Size, images: List<u32> }
  claim @images.size == @count * @size
  claim every order in rows(@images, @count, @size) { is_one_to_one(order, @size) }

pub spec fn Orders.all(self) -> [List<Int>] { rows(@images, @count, @size) }

pub fn Orders.new(size: Size, capacity: Size = 0) -> Orders {
  claim result.count == 0 and result.size == size

  var images = List<u32>()
  images.reserve_exact(capacity * size)
  Orders { count: 0, size, images }
}

pub fn Orders.add(edit self, order: [u32]) {
  claim @count == old @count + 1 and @all()[old @count] == order
  claim every number in 0..old @count { @all()[number] == (old self).all()[number] }

  if not is_shuffle(order, @size) { panic("an order has each number once") }
  @images.extend(order)
  @count += 1
}

pub inline fn Orders.get(self, number: Size) -> [u32] {
  require number < @count
  claim result.size == @size
  claim result == @all()[number]

  @images.chunk(number, @size)
}

// Returns where one of the orders sends a place.
pub inline fn Orders.image(self, number: u32, place: Size) -> u32 {
  claim if number < @count and place < @size { result == @all()[number][place] }

  @images[Int(number) * @size + place]
}

// Whether the list has each number below `count` exactly once.
pub fn is_shuffle(images: [u32], count: Size) -> Bool {
  claim result == is_one_to_one(images, count)
  claim if result { images.size == count }

  if images.size != count { return false }
  var is_taken = List.filled(count, false)
  for image in images {
    if image >= count or is_taken[image] { return false }
    is_taken[image] = true
  }

  true
}

// Returns one of several lists of the same size that are laid end to end.
spec fn row(images: [u32], number: Int, size: Int) -> [Int] {
  opaque

  require size >= 0
  claim result.size == size
  claim every n in 0..size { result[n] == (images.get(number * size + n) else 0) }

  range_list(0, size).map(n => Int(images.get(number * size + n) else 0))
}

spec fn rows(images: [u32], count: Int, size: Int) -> [List<Int>] {
  opaque

  require count >= 0, size >= 0
  claim result.size == count
  claim every number in 0..count { result[number] == row(images, number, size) }

  range_list(0, count).map(number => row(images, number, size))
}
