// A move, and what the claims mean by two moves being the same choice.

part proofs/move

import ./allowed {
  Renaming, are_twins, doing_nothing_is_allowed, inverse_turns_back, is_allowed,
  product_turns_twice, sent_if_any, trade, twins_are_an_equivalence, twins_may_trade,
}
import ./board { Board, has_valid_sides }
import ./permutations { composed, inverse_of, inverse_undoes, is_one_to_one, sent, traded, unmoved }
import ./position { Position }

// A placement has only `to`, a removal has only `from`, and a pass has neither.
pub data Move {
  color: Int,
  from: Int? = none,
  to: Int? = none,
  // The color that the piece becomes as it arrives. An Int would take a move from 32 bytes to 40,
  // which slows down every solver's lists, whether or not it has promotions.
  promotion: i32? = none,
}

// Becoming one's own color is the same choice as not saying.
pub spec fn Move.arrival(self) -> Int { @promotion else @color }

// Whether a renaming turns this move into the other.
pub spec fn Move.becomes(self, renaming: Renaming, image: Move) -> Bool {
  image.color == sent(renaming.colors, @color)
    and image.from == sent_if_any(renaming.cells, @from)
    and image.to == sent_if_any(renaming.cells, @to)
    and image.promotion == sent_if_any(renaming.colors, @promotion)
}

// This is `becomes`, except that it doesn't matter how a move that keeps its color is written.
pub spec fn Move.amounts_to(self, renaming: Renaming, image: Move) -> Bool {
  image.color == sent(renaming.colors, @color)
    and image.from == sent_if_any(renaming.cells, @from)
    and image.to == sent_if_any(renaming.cells, @to)
    and image.arrival() == sent(renaming.colors, @arrival())
}

// A position, and a color of the player who's to move in it, if one is named.
pub data Situation<colors, words> { position: Position<colors, words>, mover: Int? }

// A piece keeps its kind, so an allowed symmetry keeps a player just when it keeps that color.
pub spec fn Situation.becomes(self, renaming: Renaming, image: Situation<colors, words>) -> Bool {
  renaming.turns(@position, image.position) and image.mover == sent_if_any(renaming.colors, @mover)
}

// A move, and the situation that it's played in.
pub spec data Choice<colors, words> { situation: Situation<colors, words>, move: Move }

pub spec fn Choice.is_same_as(self, other: Choice<colors, words>, board: Board) -> Bool {
  opaque

  any renaming: Renaming { @becomes(board, renaming, other) }
}

pub spec fn Choice.becomes(
  self,
  board: Board,
  renaming: Renaming,
  image: Choice<colors, words>,
) -> Bool {
  is_allowed(board, colors, renaming)
    and @situation.becomes(renaming, image.situation)
    and @move.amounts_to(renaming, image.move)
}

// Whether one of these moves, played in this situation, is the same as this choice.
pub spec fn has_choice<colors, words>(
  board: Board,
  situation: Situation<colors, words>,
  moves: [Move],
  choice: Choice<colors, words>,
) -> Bool {
  opaque

  any move in moves { Choice { situation, move }.is_same_as(choice, board) }
}
