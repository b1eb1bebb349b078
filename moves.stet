// Translates moves, and removes those that a position's own symmetry makes equivalent.

part of symmetry

// A placement has only `to`, a removal has only `from`, and a pass has neither.
pub data Move { color: Int, from: Int? = none, to: Int? = none }

// Returns where a transform sends a cell, which has to be on the board.
pub fn Symmetries.apply_to_cell(self, transform: Transform<colors>, cell: Int) -> Size {
  require 0 <= cell < @cell_count

  @cell_images[transform.shuffle][cell]
}

// Returns what a transform turns a color into.
pub fn Symmetries.apply_to_color(self, transform: Transform<colors>, color: Int) -> Size {
  require 0 <= color < colors

  transform.origins.find(color) else panic("a transform loses no color")
}

// Translates a move in the original position into the same move in the transformed one.
pub fn Symmetries.apply_to_move(self, transform: Transform<colors>, move: Move) -> Move {
  require 0 <= move.color < colors

  Move {
    color: @apply_to_color(transform, move.color),
    from: move.from.map(cell => @apply_to_cell(transform, cell)),
    to: move.to.map(cell => @apply_to_cell(transform, cell)),
  }
}

// Translates a move in the transformed position, such as a representative, back to the original.
pub fn Symmetries.restore_move(self, transform: Transform<colors>, move: Move) -> Move {
  require 0 <= move.color < colors

  @apply_to_move(@inverse(transform), move)
}

// Keeps the first of each set of equivalent moves, in their order. Two moves are equivalent if a
// symmetry that leaves the position as it is turns one into the other.
pub fn Symmetries.distinct_moves(
  self,
  position: Position<colors, words>,
  moves: [Move],
) -> List<Move> {
  require every move in moves { 0 <= move.color < colors }

  // The moves are compared as they'd be played in the representative. The transforms that lead
  // there differ by the position's own symmetries, so together they give all of a move's equals.
  reduced = @reduce(position)
  routes = @routes(position, reduced.representative)
  stand_ins = @stand_in_colors(reduced.representative)
  var kept = List<Move>(), seen = Set<Move>()
  for move in moves {
    if not seen.add(key_of(@apply_to_move(routes[0], move), stand_ins)) { continue }
    kept.push(move)
    for route in routes[1..] { seen.add(key_of(@apply_to_move(route, move), stand_ins)) }
  }

  kept
}

// Returns a transform for each shuffle that can take a position to its representative.
simd fn Symmetries.routes(
  self,
  position: Position<colors, words>,
  representative: Position<colors, words>,
) -> List<Transform<colors>> {
  var routes = List<Transform<colors>>()
  @fingerprints.each_finalist(position, shuffle => {
    candidate = @candidate(shuffle, position)
    if candidate.representative == representative { routes.push(candidate.transform) }
  })

  routes
}

// Twins that stand on the same cells, as two that haven't played yet do, can be swapped without
// changing the position. So the first of them stands in for the rest. A representative's twins are
// sorted, which puts the equal ones next to each other.
fn Symmetries.stand_in_colors(self, representative: Position<colors, words>) -> [Size; colors] {
  var stand_ins: [Size; colors] = [0; colors]
  for color, bitboard in representative.bits {
    stand_ins[color] = match @previous_twins[color] {
      some(twin) if representative.bits[twin] == bitboard => stand_ins[twin]
      else => color
    }
  }

  stand_ins
}

fn key_of(move: Move, stand_ins: [Size]) -> Move { Move { ..move, color: stand_ins[move.color] } }
