// Why each transform is an allowed symmetry, and does to a position what that symmetry does.

part of symmetry

spec fn are_transforms_of<colors>(
  transforms: [Transform<colors>],
  factored: Factored,
  board: Board,
) -> Bool {
  every shuffle, transform in transforms {
    transform.shuffle == shuffle
      and transform.is_allowed(factored, board)
      and (shuffle > 0 or every color, origin in transform.origins { origin == color })
  }
}

spec fn Transform.recolors<colors, words>(
  self,
  position: Position<colors, words>,
  image: Position<colors, words>,
) -> Bool {
  every color, origin in @origins {
    origin < colors and image.bits[color] == position.bits[origin]
  }
}

proof fn shuffled_colors_are_turned<colors, words>(
  symmetries: Symmetries<colors, words>,
  transform: Transform<colors>,
  position: Position<colors, words>,
  image: Position<colors, words>,
) {
  spec renaming = symmetries.renaming(transform)

  require is_one_to_one(transform.origins, colors)
  require every color, origin in transform.origins {
    is_shuffled(image.bits[color], position.bits[origin], renaming.cells)
  }

  claim renaming.turns(position, image)

  inverse_undoes(transform.origins)
  each_color_is_turned(renaming, transform.origins, position, image)
}

proof fn each_color_is_turned<colors, words>(
  renaming: Renaming,
  origins: [Int],
  position: Position<colors, words>,
  image: Position<colors, words>,
) {
  require undoes(origins, renaming.colors), is_one_to_one(origins, colors)
  require every color, origin in origins {
    is_shuffled(image.bits[color], position.bits[origin], renaming.cells)
  }

  claim renaming.turns(position, image)

  prove every color in 0..colors {
    is_shuffled(image.bits[renaming.colors[color]], position.bits[color], renaming.cells)
  }
}

proof fn first_transform_changes_nothing<colors, words>(
  symmetries: Symmetries<colors, words>,
  position: Position<colors, words>,
) {
  spec renaming = symmetries.renaming(symmetries.transforms[0])

  claim renaming.turns(position, position)

  inverse_undoes(symmetries.transforms[0].origins)
  prove every color in 0..colors { sent(renaming.colors, color) == color }
  prove renaming.cells == unmoved(symmetries.cell_count)
}

proof fn swapping_twins<colors>(
  factored: Factored,
  board: Board,
  before: Transform<colors>,
  after: Transform<colors>,
  a: Int,
  b: Int,
) {
  require before.is_allowed(factored, board), after.shuffle == before.shuffle
  require 0 <= a < colors, 0 <= b < colors, are_twins(board, a, b), are_twins(board, b, a)
  require every color in 0..colors { after.origins[color] == before.origins[swapped(color, a, b)] }
  claim after.is_allowed(factored, board)

  swapping_origins(before.origins, after.origins, a, b)
  twins_may_be_swapped(board, colors, before.renaming(factored), after.renaming(factored))
}

spec fn swapped(number: Int, a: Int, b: Int) -> Int {
  if number == a { b } else if number == b { a } else { number }
}

proof fn swapping_origins(before: [Int], after: [Int], a: Int, b: Int) {
  require is_one_to_one(before, after.size), 0 <= a < after.size, 0 <= b < after.size
  require every color, origin in after { origin == before[swapped(color, a, b)] }
  claim is_one_to_one(after, after.size) and is_one_to_one(inverse_of(after), after.size)
  claim every origin, color in inverse_of(before) {
    inverse_of(after)[origin] == swapped(color, a, b)
  }

  inverse_undoes(before)
  inverse_undoes(after)
  prove every origin, color in inverse_of(before) { after[swapped(color, a, b)] == origin }
}

proof fn inverse_transform_is_allowed<colors>(
  factored: Factored,
  board: Board,
  forward: Transform<colors>,
  backward: Transform<colors>,
) {
  require factored.is_well_numbered(), forward.is_allowed(factored, board)
  require backward.shuffle == factored.inverses[forward.shuffle],
    undoes(backward.origins, forward.origins)
  claim backward.renaming(factored) == forward.renaming(factored).inverse()
  claim backward.is_allowed(factored, board)

  inverse_is_unique(backward.origins, forward.origins)
  inverse_is_unique(backward.renaming(factored).cells, forward.renaming(factored).cells)
  inverse_is_allowed(board, colors, forward.renaming(factored))
}
