import ./board { Board }
import ./move { Choice, Move, Situation, has_choice }
import ./position { Position }

// A set of moves, in which plain placements don't need hashing.
pub type MoveSet<colors, words> {
  placements: Position<colors, words>,
  // These have no promotion, and are quicker to hash without that field.
  others: Set<(Int, Int?, Int?)>,
  promotions: Set<Move>,
}

pub fn MoveSet.new() -> MoveSet<colors, words> {
  claim every move: Move { not result.has(move) }

  MoveSet { placements: Position {}, others: Set(), promotions: Set() }
}

// Returns whether the move is new.
pub inline fn MoveSet.add(edit self, move: Move) -> Bool {
  require 0 <= move.color < colors, (move.to else -1) < 64 * words
  claim result == not (old self).has(move)
  claim every other: Move { @has(other) == (other == move or (old self).has(other)) }

  if move.promotion is not none { return @promotions.add(move) }
  if move.from is none and move.to is some(cell) {
    is_new = not @placements.has(move.color, cell)
    @placements.add(move.color, cell)
    return is_new
  }

  @others.add((move.color, move.from, move.to))
}

pub spec fn MoveSet.has(self, move: Move) -> Bool {
  opaque

  if move.promotion is not none {
    @promotions.has(move)
  } else if move.from is none and move.to is some(cell) {
    @placements.holds(move.color, cell)
  } else {
    @others.has((move.color, move.from, move.to))
  }
}

// Each of these, played in the goal, is the same choice as one of the situation's kept
// moves.
pub spec fn MoveSet.is_covered_by(
  self,
  kept: [Move],
  board: Board,
  situation: Situation<colors, words>,
  goal: Situation<colors, words>,
) -> Bool {
  every move: Move {
    if @has(move) {
      has_choice(board, situation, kept, Choice { situation: goal, move })
    }
  }
}

// It has lost nothing, and each move that it has gained is this choice, played in the goal.
pub spec fn MoveSet.has_grown_from(
  self,
  before: MoveSet<colors, words>,
  board: Board,
  choice: Choice<colors, words>,
  goal: Situation<colors, words>,
) -> Bool {
  every move: Move {
    if before.has(move) {
      @has(move)
    } else {
      not @has(move) or choice.is_same_as(Choice { situation: goal, move }, board)
    }
  }
}
