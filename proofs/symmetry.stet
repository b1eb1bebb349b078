// Why each transform is an allowed symmetry, and does to a position what that symmetry does.

part of symmetry

spec fn are_transforms_of<colors>(
  transforms: [Transform<colors>],
  factored: Factored,
  board: Board,
) -> Bool {
  every shuffle, transform in transforms {
    transform.shuffle == shuffle
      and transform.is_allowed(factored, board)
      and (shuffle > 0 or every color, origin in transform.origins { origin == color })
  }
}

spec fn Transform.recolors<colors, words>(
  self,
  position: Position<colors, words>,
  image: Position<colors, words>,
) -> Bool {
  every color, origin in @origins {
    origin < colors and image.bits[color] == position.bits[origin]
  }
}

// The transform leads to the representative, and turns any mover into the first player.
spec fn Symmetries.is_reduction(
  self,
  position: Position<colors, words>,
  mover: Int?,
  reduced: Reduced<colors, words>,
) -> Bool {
  @leads_to(position, reduced)
    and if mover is some(color) { @puts_first(reduced.transform, color) } else { true }
}

// What an image was made from, which trading its twins doesn't change.
data Source<colors, words> { shuffle: Size, position: Position<colors, words> }

// This is `leads_to`, for a transform that's still in parts.
spec fn Symmetries.is_image(
  self,
  source: Source<colors, words>,
  image: Position<colors, words>,
  origins: [Int],
) -> Bool {
  renaming = Renaming {
    cells: @factored.renaming(source.shuffle).cells,
    colors: inverse_of(origins),
  }

  is_one_to_one(origins, colors)
    and is_allowed(@board, colors, renaming)
    and renaming.turns(source.position, image)
}

// Each color has the item of the one that it trades places with.
spec fn is_traded<T: Exact + Equal>(before: [T], after: [T], a: [Int], b: [Int]) -> Bool {
  every color, item in after { before.get(traded(color, a, b)) == item }
}

spec fn Symmetries.agree_on_first_player(self, a: [Int], b: [Int]) -> Bool {
  if @twins.players.first() is some(first) {
    every color in first { a.get(color) == b.get(color) }
  } else {
    true
  }
}

proof fn joining_the_first_player(
  board: Board,
  origins: [Int],
  first: [Int],
  placed: [Int],
  mover: Int,
) {
  require is_one_to_one(origins, origins.size), is_player(board, origins.size, first), first.has(0)
  require any color in first { placed.get(color) == mover }
  require every color in first { placed.get(color) == origins.get(color) }
  claim are_one_player(board, sent(inverse_of(origins), mover), 0)
}

// If two twins trade places in an image and in its origins, it's still an image of the position.
proof fn trading_twins<colors, words>(
  board: Board,
  cells: [Int],
  position: Position<colors, words>,
  old_image: Position<colors, words>,
  old_origins: [Int],
  image: Position<colors, words>,
  origins: [Int],
  a: [Int],
  b: [Int],
) {
  spec earlier = Renaming { cells, colors: inverse_of(old_origins) }
  spec later = Renaming { cells, colors: inverse_of(origins) }

  require origins.size == colors, is_one_to_one(old_origins, colors)
  require is_allowed(board, colors, earlier), earlier.turns(position, old_image)
  require boards.has_valid_sides(board, colors), board.cell_count <= 64 * words
  require are_twins(board, colors, a, b)
  require is_traded(old_origins, origins, a, b), is_traded(old_image.bits, image.bits, a, b)

  claim is_one_to_one(origins, colors) and is_allowed(board, colors, later)
  claim later.turns(position, image)

  swap = trade(board, colors, a, b)
  twins_may_trade(board, colors, a, b)

  // The trade is itself a symmetry, which leads from the old image to the new one.
  prove swap.turns(old_image, image)
  product_turns_twice(board, earlier, swap, position, old_image, image)
  swapping_origins(old_origins, origins, swap.colors)
  prove later == earlier.followed_by(swap)
}

// Twins that stand on the same cells trade places without changing the position.
proof fn trading_equals<colors, words>(
  board: Board,
  before: Position<colors, words>,
  after: Position<colors, words>,
  a: [Int],
  b: [Int],
) {
  require boards.has_valid_sides(board, colors), are_alike(board, before, a, b)
  require is_traded(before.bits, after.bits, a, b)
  claim after == before

  prove every color in 0..colors { before.bits.get(traded(color, a, b)) == before.bits[color] }
}

proof fn swapping_origins(before: [Int], after: [Int], swap: [Int]) {
  require is_one_to_one(before, after.size), swap.size == after.size, undoes(swap, swap)
  require every color, origin in after { origin == before[swap[color]] }
  claim is_one_to_one(after, after.size) and inverse_of(after) == composed(inverse_of(before), swap)
}

proof fn inverse_is_listed(factored: Factored, shuffle: u32, origins: [Int]) {
  require factored.is_well_numbered(), shuffle < factored.factors.size
  require is_one_to_one(origins, origins.size)
  claim factored.inverses[shuffle] < factored.factors.size
  claim inverse_of(factored.renaming(shuffle).cells)
    == factored.renaming(factored.inverses[shuffle]).cells
  claim inverse_of(inverse_of(origins)) == origins

  inverse_undoes(origins)
  inverse_is_unique(
    factored.renaming(factored.inverses[shuffle]).cells,
    factored.renaming(shuffle).cells,
  )
}
