// Translates moves, and removes those that a position's own symmetry makes equivalent.

part of symmetry

// A placement has only `to`, a removal has only `from`, and a pass has neither.
pub data Move { color: Int, from: Int? = none, to: Int? = none }

// Whether a renaming turns this move into the other.
pub spec fn Move.becomes(self, renaming: Renaming, image: Move) -> Bool {
  image.color == sent(renaming.colors, @color)
    and image.from == sent_if_any(renaming.cells, @from)
    and image.to == sent_if_any(renaming.cells, @to)
}

// Returns where a transform sends a cell, which has to be on the board.
pub fn Symmetries.apply_to_cell(self, transform: Transform<colors>, cell: Int) -> Size {
  require 0 <= cell < @cell_count
  claim result == sent(@renaming(transform).cells, cell)

  @factored.image(transform.shuffle, cell)
}

// Returns what a transform turns a color into.
pub fn Symmetries.apply_to_color(self, transform: Transform<colors>, color: Int) -> Size {
  require 0 <= color < colors
  claim result == sent(@renaming(transform).colors, color)

  transform.origins.find(u32(color)) else panic("a transform loses no color")
}

// Translates a move in the original position into the same move in the transformed one.
pub fn Symmetries.apply_to_move(self, transform: Transform<colors>, move: Move) -> Move {
  require 0 <= move.color < colors
  claim never allocates
  claim move.becomes(@renaming(transform), result)

  Move {
    color: @apply_to_color(transform, move.color),
    from: move.from.map(cell => @apply_to_cell(transform, cell)),
    to: move.to.map(cell => @apply_to_cell(transform, cell)),
  }
}

// Translates a move in the transformed position, such as a representative, back to the original.
pub fn Symmetries.restore_move(self, transform: Transform<colors>, move: Move) -> Move {
  require 0 <= move.color < colors
  claim never allocates
  claim if @allows(transform) { move.becomes(@renaming(transform).inverse(), result) }

  inverse = @factored.inverses[@shuffle_of(transform)]
  proof if @allows(transform) {
    inverse_is_listed(@factored, transform.shuffle, transform.origins)
  }

  Move {
    color: transform.origins[move.color],
    from: move.from.map(cell => @factored.image(inverse, cell)),
    to: move.to.map(cell => @factored.image(inverse, cell)),
  }
}

// Keeps the first of each set of equivalent moves, in their order. Two moves are equivalent if a
// symmetry that leaves the position as it is turns one into the other.
// A move whose color or cell doesn't exist causes a panic. That's checked as the moves are
// compared, since a `require` would take a pass of its own.
pub fn Symmetries.distinct_moves(
  self,
  position: Position<colors, words>,
  moves: [Move],
) -> List<Move> {
  if @are_ordered_placements(moves) and @is_surely_asymmetric(position) { return copy moves }

  // Every shuffle leaves the empty board as it is.
  if position == Position {} { return @first_of_each(moves, position, @transforms) }
  (representative, routes) = @routes(position)
  @first_of_each(moves, representative, routes)
}

// The moves are compared as they'd be played in the representative. The routes that lead there
// differ by the position's own symmetries, so together they give all of a move's equals.
fn Symmetries.first_of_each(
  self,
  moves: [Move],
  representative: Position<colors, words>,
  routes: [Transform<colors>],
) -> List<Move> {
  var seen = MoveSet<colors, words> { stand_ins: @stand_in_colors(representative) }
  var kept = List<Move>()
  kept.reserve(moves.size)
  for move in moves {
    if not 0 <= move.color < colors { panic("a move's color has to exist") }
    if not seen.add(@apply_to_move(routes[0], move)) { continue }
    kept.push(move)
    for route in routes[1..] { _ = seen.add(@apply_to_move(route, move)) }
  }

  kept
}

// Whether the moves place one color on cells of the board in rising order, as most solvers list
// them. Such a list has no repeats.
fn Symmetries.are_ordered_placements(self, moves: [Move]) -> Bool {
  color = moves.first()?.color else return true
  var previous = -1, at = 0

  // Four at a time share the cost of the loop.
  while at + 4 <= moves.size {
    four = moves[at..at + 4]
    previous = placed_after(four[0], color, previous) else return false
    previous = placed_after(four[1], color, previous) else return false
    previous = placed_after(four[2], color, previous) else return false
    previous = placed_after(four[3], color, previous) else return false
    at += 4
  }

  for move in moves[at..] {
    previous = placed_after(move, color, previous) else return false
  }

  0 <= color < colors and previous < @cell_count
}

// Returns the move's cell, if it's a placement of this color on a cell after `previous`.
inline fn placed_after(move: Move, color: Int, previous: Int) -> Int? {
  if move.color == color and move.from is none and move.to is some(cell) and cell > previous {
    return cell
  }

  none
}

// Is true only if no symmetry leaves the position as it is while it moves a cell. Any that did
// would give a second shuffle the least fingerprint.
simd fn Symmetries.is_surely_asymmetric(self, position: Position<colors, words>) -> Bool {
  @fingerprints.only_finalist(position) is not none
}

// Returns the representative, and a transform for each shuffle that can take the position there.
simd fn Symmetries.routes(
  self,
  position: Position<colors, words>,
) -> (Position<colors, words>, List<Transform<colors>>) {
  var best = position, routes = List<Transform<colors>>()
  @fingerprints.each_finalist(position, shuffle => {
    candidate = @candidate(shuffle, position)
    if routes.is_empty() or candidate.representative.bits > best.bits {
      best = candidate.representative
      routes.clear()
    }

    if candidate.representative == best { routes.push(candidate.transform) }
  })

  (best, routes)
}

// Twins that stand on the same cells, as two that haven't played yet do, can be swapped without
// changing the position. So the first of them stands in for the rest. A representative's twins are
// sorted, which puts the equal ones next to each other.
fn Symmetries.stand_in_colors(self, representative: Position<colors, words>) -> [Size; colors] {
  var stand_ins: [Size; colors] = [0; colors]
  for color, bitboard in representative.bits {
    stand_ins[color] = match @previous_twins[color] {
      some(twin) if representative.bits[twin] == bitboard => stand_ins[twin]
      else => color
    }
  }

  stand_ins
}

// A set in which a color counts as its stand-in. Placements don't need hashing.
type MoveSet<colors, words> {
  stand_ins: [Size; colors],
  placements: Position<colors, words> = Position {},
  others: Set<Move> = Set(),
}

// Returns whether the move is new.
inline fn MoveSet.add(edit self, move: Move) -> Bool {
  color = @stand_ins[move.color]
  if move.from is none and move.to is some(cell) {
    is_new = not @placements.has(color, cell)
    @placements.add(color, cell)
    return is_new
  }

  @others.add(Move { ..move, color })
}
