// The rules in NOTES.md that are about several calls. Each is proved of the package's real
// functions.

import ./src/allowed {
  allowed_keeps_directions, allowed_keeps_owners, allowed_keeps_sides_whole, gives_no_link_away,
  splits_no_side, are_symmetric, image_is_unique, inverse_turns_back, product_turns_twice,
  are_symmetric_with_movers, meeting_at_the_first_player, reverses_no_one_way_link,
}
import ./src/permutations { is_one_to_one }
import ./symmetry {
  Board, Move, NeverFirst, Position, Problem, Reduced, Renaming, Symmetries, Transform,
}

// Rule 1: two positions get the same representative only if an allowed symmetry turns one into the
// other.
pub fn share_a_representative<colors, words>(
  symmetries: Symmetries<colors, words>,
  a: Position<colors, words>,
  b: Position<colors, words>,
) -> Bool {
  claim if result { are_symmetric(symmetries.board, a, b) }

  (from_a, from_b) = (symmetries.reduce(a), symmetries.reduce(b))
  proof if from_a.representative == from_b.representative {
    (there, back) = (symmetries.renaming(from_a.transform), symmetries.renaming(from_b.transform))
    inverse_turns_back(symmetries.board, back, b, from_b.representative)
    product_turns_twice(symmetries.board, there, back.inverse(), a, from_a.representative, b)
  }

  from_a.representative == from_b.representative
}

// With movers, that symmetry also turns one's mover into the other's.
pub fn share_a_representative_with_movers<colors, words>(
  symmetries: Symmetries<colors, words>,
  a: Position<colors, words>,
  a_mover: Int,
  b: Position<colors, words>,
  b_mover: Int,
) -> Bool fails NeverFirst {
  claim if succeeds and result {
    are_symmetric_with_movers(symmetries.board, a, a_mover, b, b_mover)
  }

  from_a = symmetries.reduce_for_mover(a, a_mover)
  from_b = symmetries.reduce_for_mover(b, b_mover)
  proof if from_a.representative == from_b.representative {
    (there, back) = (symmetries.renaming(from_a.transform), symmetries.renaming(from_b.transform))
    inverse_turns_back(symmetries.board, back, b, from_b.representative)
    product_turns_twice(symmetries.board, there, back.inverse(), a, from_a.representative, b)
    meeting_at_the_first_player(symmetries.board, colors, there, a_mover, back, b_mover)
  }

  from_a.representative == from_b.representative
}

// Rule 2: the transform that comes with a representative recovers the original position.
pub fn reduced_and_restored<colors, words>(
  symmetries: Symmetries<colors, words>,
  position: Position<colors, words>,
) -> Position<colors, words> {
  claim never panics
  claim terminates
  claim result == position

  restored_from(symmetries, proof_only(position), symmetries.reduce(position))
}

pub fn reduced_for_mover_and_restored<colors, words>(
  symmetries: Symmetries<colors, words>,
  position: Position<colors, words>,
  mover: Int,
) -> Position<colors, words> fails NeverFirst {
  require 0 <= mover < colors
  claim never panics
  claim terminates
  claim if succeeds { result == position }

  restored_from(symmetries, proof_only(position), symmetries.reduce_for_mover(position, mover))
}

fn restored_from<colors, words>(
  symmetries: Symmetries<colors, words>,
  position: ProofOnly<Position<colors, words>>,
  reduced: Reduced<colors, words>,
) -> Position<colors, words> {
  proved require symmetries.leads_to(position, reduced)
  claim never panics
  claim result == position

  restored = symmetries.restore(reduced.transform, reduced.representative)
  proof {
    renaming = symmetries.renaming(reduced.transform)
    inverse_turns_back(symmetries.board, renaming, position, reduced.representative)
    image_is_unique(
      symmetries.board,
      renaming.inverse(),
      reduced.representative,
      restored,
      position,
    )
  }

  restored
}

// Rule 3: no transform reverses a one-way link. `reduce`, `reduce_for_mover`, `transforms` and
// `inverse` each claim that theirs are allowed.
pub proof fn no_transform_reverses_a_link<colors, words>(
  symmetries: Symmetries<colors, words>,
  transform: Transform<colors>,
) {
  require symmetries.allows(transform)
  claim reverses_no_one_way_link(symmetries.board, symmetries.renaming(transform))

  allowed_keeps_directions(symmetries.board, colors, symmetries.renaming(transform))
}

// Nor does any split a side, change a piece's kind, or give a link to the wrong color.
pub proof fn no_transform_mixes_the_players<colors, words>(
  symmetries: Symmetries<colors, words>,
  transform: Transform<colors>,
) {
  require symmetries.allows(transform)
  claim splits_no_side(symmetries.board, symmetries.renaming(transform).colors)
  claim gives_no_link_away(symmetries.board, symmetries.renaming(transform))

  allowed_keeps_sides_whole(symmetries.board, colors, symmetries.renaming(transform))
  allowed_keeps_owners(symmetries.board, colors, symmetries.renaming(transform))
}

// Rule 4: a move that's translated back does to the position what it did to the representative.
pub fn restored_move_does_the_same<colors, words>(
  symmetries: Symmetries<colors, words>,
  position: Position<colors, words>,
  move: Move,
) -> Bool {
  claim result

  does_the_same(symmetries, position, symmetries.reduce(position), move)
}

pub fn restored_move_does_the_same_for_mover<colors, words>(
  symmetries: Symmetries<colors, words>,
  position: Position<colors, words>,
  mover: Int,
  move: Move,
) -> Bool fails NeverFirst {
  claim if succeeds { result }

  does_the_same(symmetries, position, symmetries.reduce_for_mover(position, mover), move)
}

fn does_the_same<colors, words>(
  symmetries: Symmetries<colors, words>,
  position: Position<colors, words>,
  reduced: Reduced<colors, words>,
  move: Move,
) -> Bool {
  proved require symmetries.leads_to(position, reduced)
  claim result

  own_move = symmetries.restore_move(reduced.transform, move)
  (next, own_next) = (played(reduced.representative, move), played(position, own_move))
  restored = symmetries.restore(reduced.transform, next)
  proof {
    renaming = symmetries.renaming(reduced.transform)
    inverse_turns_back(symmetries.board, renaming, position, reduced.representative)
    playing_in_step(
      renaming.inverse(),
      reduced.representative,
      move,
      next,
      position,
      own_move,
      own_next,
    )
    image_is_unique(symmetries.board, renaming.inverse(), next, own_next, restored)
  }

  own_next == restored
}

// Stet proves generic code for each size separately. It tries a few by itself, and this adds those
// of the usual games.
pub fn at_usual_sizes(board: Board) fails Problem | NeverFirst {
  use_each_rule<2, 1>(board)
  use_each_rule<2, 2>(board)
  use_each_rule<2, 6>(board)
  use_each_rule<4, 1>(board)
  use_each_rule<12, 1>(board)
}

fn use_each_rule<colors, words>(board: Board) {
  symmetries = Symmetries<colors, words>.new(board)
  position = reduced_and_restored(symmetries, symmetries.representative(Position {}))
  _ = share_a_representative(symmetries, position, position)
  _ = restored_move_does_the_same(symmetries, position, Move { color: 0 })
  _ = share_a_representative_with_movers(symmetries, position, 0, position, 0)
  _ = reduced_for_mover_and_restored(symmetries, position, 0)
  _ = restored_move_does_the_same_for_mover(symmetries, position, 0, Move { color: 0 })
  _ = symmetries.distinct_moves(position, [])
  _first = symmetries.transforms()[0]

  // No proof needs these steps. They're here to have the lemmas proved at this size.
  proof {
    no_transform_reverses_a_link(symmetries, _first)
    no_transform_mixes_the_players(symmetries, _first)
  }
}

// The package doesn't know a game's rules, so this only lifts a piece and puts it down, as its
// promotion if it has one.
fn played<colors, words>(position: Position<colors, words>, move: Move) -> Position<colors, words> {
  claim is_played(position, move, result)

  var next = position
  if move.from is some(cell) { next.remove(move.color, cell) }
  if move.to is some(cell) { next.add(move.promotion else move.color, cell) }
  next
}

pub spec fn is_played<colors, words>(
  position: Position<colors, words>,
  move: Move,
  next: Position<colors, words>,
) -> Bool {
  every color in 0..colors {
    every cell in 0..64 * words {
      arrives = color == (move.promotion else move.color) and move.to == cell
      leaves = color == move.color and move.from == cell
      next.holds(color, cell) == (arrives or position.holds(color, cell) and not leaves)
    }
  }
}

pub proof fn playing_in_step<colors, words>(
  renaming: Renaming,
  position: Position<colors, words>,
  move: Move,
  next: Position<colors, words>,
  image: Position<colors, words>,
  image_move: Move,
  image_next: Position<colors, words>,
) {
  require is_one_to_one(renaming.colors, colors), is_one_to_one(renaming.cells, renaming.cells.size)
  require renaming.cells.size <= 64 * words,
    renaming.turns(position, image),
    move.becomes(renaming, image_move)
  require is_played(position, move, next), is_played(image, image_move, image_next)
  claim renaming.turns(next, image_next)
}
