// Translates moves.

part of symmetry

// A placement has only `to`, a removal has only `from`, and a pass has neither.
pub data Move { color: Int, from: Int? = none, to: Int? = none }

// Returns where a transform sends a cell, which has to be on the board.
pub fn Symmetries.apply_to_cell(self, transform: Transform<colors>, cell: Int) -> Size {
  require 0 <= cell < @cell_count

  @cell_images[transform.shuffle][cell]
}

// Returns what a transform turns a color into.
pub fn Symmetries.apply_to_color(self, transform: Transform<colors>, color: Int) -> Size {
  require 0 <= color < colors

  transform.origins.find(color) else panic("a transform loses no color")
}

// Translates a move in the original position into the same move in the transformed one.
pub fn Symmetries.apply_to_move(self, transform: Transform<colors>, move: Move) -> Move {
  Move {
    color: @apply_to_color(transform, move.color),
    from: move.from.map(cell => @apply_to_cell(transform, cell)),
    to: move.to.map(cell => @apply_to_cell(transform, cell)),
  }
}

// Translates a move in the transformed position, such as a representative, back to the original.
pub fn Symmetries.restore_move(self, transform: Transform<colors>, move: Move) -> Move {
  @apply_to_move(@inverse(transform), move)
}
