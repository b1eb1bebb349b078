// Finds a game board's symmetries, and reduces every position to a single representative.
//
// Describe the board once, as a Board, and compile it into a Symmetries. That never changes
// afterward, so any number of tasks may read it.

pub module

part moves

import ./src/board as boards
import ./src/factors { Factored }
import ./src/fingerprints { Fingerprints, bytes_per_shuffle, is_useful_stride }
import ./src/position as positions
import ./src/rules { Rules }
import ./src/search { find_symmetries }
import ./src/shuffles { Shuffles }

pub type Board = boards.Board
pub type Link = boards.Link
pub type Special = boards.Special
pub type Problem = boards.Problem
pub type Position<colors, words> = positions.Position<colors, words>

pub const default_max_bytes = 1 << 30

// One of a board's symmetries. Use it only with the Symmetries that it came from.
pub type Transform<colors> {
  // The number of the rearrangement of the cells.
  shuffle: u32,
  // Says which color each color used to be.
  origins: [u32; colors],
}

pub Transform is Equal

// The transform turns the position that was reduced into the representative.
pub data Reduced<colors, words> {
  representative: Position<colors, words>,
  transform: Transform<colors>,
}

// The compiled symmetries of a game that has this many colors, and at most 64 * words cells.
pub type Symmetries<colors, words> {
  pub readonly cell_count: Size,
  // Has an item for each shuffle, and shuffle 0 changes nothing.
  transforms: List<Transform<colors>>,
  factored: Factored,
  shuffles: Shuffles<words>,
  fingerprints: Fingerprints,
  // Twins are the colors that may trade places while no cell moves.
  previous_twins: [Size?; colors],
  // Is false if every symmetry leaves the colors as they are.
  swaps_colors: Bool,
}

// Finds the board's symmetries and builds their tables, which may take about max_bytes of memory.
pub fn Symmetries.new(
  board: Board,
  max_bytes: Size = default_max_bytes,
) -> Symmetries<colors, words> fails Problem {
  cell_count = board.cell_count
  if cell_count > 64 * words { fail :too_few_words(cell_count.ceil_div(64)) }
  rules = Rules.new(board, colors)

  // This is about the most that a shuffle may need, apart from the tables that apply it. It isn't
  // known yet how much the shuffles will share.
  bytes_each = bytes_per_shuffle(cell_count) + 24 * (cell_count + colors) + 128
  factored = find_shuffles(rules, max_bytes / bytes_each) else fail :tables_too_large(max_bytes)
  transforms =
    List.filled_by(factored.factors.size, shuffle => Transform<colors>.new(factored, u32(shuffle)))

  room = max_bytes - transforms.size * bytes_each
  shuffles = Shuffles<words>.new(factored, room) else fail :tables_too_large(max_bytes)
  var previous_twins: [Size?; colors] = [none; colors]
  previous_twins[..].copy_from(rules.previous_twins())
  swaps_colors = previous_twins.any(twin => twin is not none)
    or transforms.any(transform => transform.origins != transforms[0].origins)

  Symmetries {
    cell_count,
    transforms,
    fingerprints: Fingerprints.new(factored),
    factored,
    shuffles,
    previous_twins,
    swaps_colors,
  }
}

// Returns none if there are more than `limit`. The search's memory is free again afterward.
fn find_shuffles(rules: Rules, limit: Size) -> Factored? {
  group = try find_symmetries(rules, limit)
  Factored.new(group, stride => is_useful_stride(stride, rules.board.cell_count, group.size))
}

// Returns the one position that stands for this one and all that are symmetric to it, and the
// transform that leads there. For a representative, that transform changes nothing.
pub simd fn Symmetries.reduce(self, position: Position<colors, words>) -> Reduced<colors, words> {
  claim never allocates

  // Long rows take too much work to go through them again if there's a tie.
  if @fingerprints is :wide(_) { return @best_finalist(position) }
  shuffle = @fingerprints.only_finalist(position) else return @best_finalist(position)
  @candidate(shuffle, position)
}

// The representative is the greatest of the images that have the least fingerprint.
simd fn Symmetries.best_finalist(
  self,
  position: Position<colors, words>,
) -> Reduced<colors, words> {
  var best = Reduced { representative: position, transform: @transforms[0] }, is_first = true

  // Every game starts from the empty board, where all of the shuffles would tie.
  if position == Position {} { return best }
  @fingerprints.each_finalist(position, shuffle => {
    other = @candidate(shuffle, position)
    if is_first or other.beats(best) { best = other }
    is_first = false
  })

  best
}

// Of the shuffles that give the same image, the lowest is chosen. So a representative gets
// shuffle 0.
inline fn Reduced.beats(self, other: Reduced<colors, words>) -> Bool {
  if @representative == other.representative { return @transform.shuffle < other.transform.shuffle }
  @representative.bits > other.representative.bits
}

pub fn Symmetries.representative(
  self,
  position: Position<colors, words>,
) -> Position<colors, words> {
  claim never allocates

  @reduce(position).representative
}

// Returns the greatest image that a shuffle can give, by sorting each set of twin colors.
inline fn Symmetries.candidate(
  self,
  shuffle: Size,
  position: Position<colors, words>,
) -> Reduced<colors, words> {
  var transform = @transforms[shuffle]
  moved = @shuffles.apply(@factored, u32(shuffle), position)
  if not @swaps_colors { return Reduced { representative: moved, transform } }
  var image = transform.recolor(moved)
  for color in 1..colors {
    var at = color
    while @previous_twins[at] is some(twin) and image.bits[at] > image.bits[twin] {
      image.bits.swap(at, twin)
      transform.origins.swap(at, twin)
      at = twin
    }
  }

  Reduced { representative: image, transform }
}

// Returns a transform for each way that the cells can be rearranged, starting with the one that
// changes nothing. Swaps of colors that need no cell to move aren't listed, but they are used.
pub fn Symmetries.transforms(self) -> [Transform<colors>] { @transforms }

// Returns what a transform turns a position into.
pub simd fn Symmetries.apply(
  self,
  transform: Transform<colors>,
  position: Position<colors, words>,
) -> Position<colors, words> {
  @shuffles.apply(@factored, transform.shuffle, transform.recolor(position))
}

// Returns the position that a transform turns into this one.
pub fn Symmetries.restore(
  self,
  transform: Transform<colors>,
  position: Position<colors, words>,
) -> Position<colors, words> {
  claim never allocates

  @apply(@inverse(transform), position)
}

// Returns the transform that undoes this one.
pub fn Symmetries.inverse(self, transform: Transform<colors>) -> Transform<colors> {
  var inverse = Transform<colors> {
    shuffle: @factored.inverses[transform.shuffle],
    origins: [0; colors],
  }

  for color, origin in transform.origins { inverse.origins[origin] = u32(color) }
  inverse
}

fn Transform.new(factored: Factored, shuffle: u32) -> Transform<colors> {
  var origins = [u32(0); colors]
  for origin, color in factored.colors(shuffle) { origins[color] = u32(origin) }
  Transform { shuffle, origins }
}

inline fn Transform.recolor<colors, words>(
  self,
  position: Position<colors, words>,
) -> Position<colors, words> {
  var recolored = position
  for color in 0..colors { recolored.bits[color] = position.bits[@origins[color]] }
  recolored
}
