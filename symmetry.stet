// Finds a game board's symmetries, and reduces every position to a single representative.
//
// Describe the board once, as a Board, and compile it into a Symmetries. That never changes
// afterward, so any number of tasks may read it.

pub module

part reducing, candidates, ties, moves, proofs/symmetry

import ./src/allowed {
  are_one_player, are_symmetric, are_twins, doing_nothing_keeps_a_position, empty_board_stays_empty,
  inverse_is_allowed, is_allowed, is_player, players_are_apart, product_turns_twice, trade,
  trading_swaps_each_kind, twins_may_trade,
}
import ./src/bits { only_cell, without }
import ./src/board as boards
import ./src/factors { Factored }
import ./src/fingerprints { Fingerprints, bytes_per_lane, is_useful_stride, spare_lanes }
import ./src/move as choices {
  Choice, Situation, are_alike, has_choice, having_its_form, keeping_another,
  one_step_after_another, same_move_is_one_choice,
}
import ./src/move_set { MoveSet }
import ./src/permutations {
  composed, inverse_is_unique, inverse_of, inverse_undoes, is_one_to_one, sent, traded, undoes,
}
import ./src/position as positions
import ./src/rules { Rules }
import ./src/search { find_symmetries }
import ./src/shuffles { Shuffles, factors_are_sound, shuffling_each_color }
import ./src/stand_ins { StandIns }
import ./src/twins { Twins }

pub type Board = boards.Board
pub type Link = boards.Link
pub type Special = boards.Special
pub type Problem = boards.Problem
pub type Position<colors, words> = positions.Position<colors, words>
pub type Move = choices.Move
pub type Renaming = allowed.Renaming

pub const default_max_bytes = 1 << 30

// One of a board's symmetries. Use it only with the Symmetries that it came from.
pub type Transform<colors> {
  // The number of the rearrangement of the cells.
  shuffle: u32,
  // Says which color each color used to be.
  origins: [u32; colors],
}
  claim is_one_to_one(@origins, colors)

pub Transform is Equal

// The transform turns the position that was reduced into the representative.
pub data Reduced<colors, words> {
  representative: Position<colors, words>,
  transform: Transform<colors>,
}

// The compiled symmetries of a game that has this many colors, and at most 64 * words cells.
pub type Symmetries<colors, words> {
  pub readonly cell_count: Size,
  // Has an item for each shuffle, and shuffle 0 changes nothing.
  transforms: List<Transform<colors>>,
  factored: Factored,
  shuffles: Shuffles<words>,
  fingerprints: Fingerprints,
  twins: Twins<colors>,
  // Is false if every shuffle leaves the colors as they are.
  swaps_colors: Bool,
  tiebreakers: Tiebreakers<colors>,
  pub readonly board: ProofOnly<Board>,
}
  where cell_count == factored.cell_count
    and cell_count <= 64 * words
    and 0 < transforms.size <= 1 << 32
    and transforms.size == factored.factors.size
    and transforms.size == factored.inverses.size
    and fingerprints.fits(transforms.size, words)
  claim @shuffles.is_for(@factored) and @factored.is_in_range() and @factored.is_well_numbered()
  claim are_transforms_of(@transforms, @factored, @board)
  claim @twins.board == @board and boards.has_valid_sides(@board, colors)
  claim @swaps_colors
    or every transform in @transforms { transform.origins == @transforms[0].origins }

// Says where a transform sends each cell, and what it turns each color into.
pub spec fn Symmetries.renaming(self, transform: Transform<colors>) -> Renaming {
  transform.renaming(@factored)
}

// Whether a transform is one of the board's allowed symmetries, as all that come from here are.
pub spec fn Symmetries.allows(self, transform: Transform<colors>) -> Bool {
  transform.is_allowed(@factored, @board)
}

spec fn Transform.renaming(self, factored: Factored) -> Renaming {
  Renaming { cells: factored.renaming(@shuffle).cells, colors: inverse_of(@origins) }
}

spec fn Transform.is_allowed(self, factored: Factored, board: Board) -> Bool {
  @shuffle < factored.factors.size and is_allowed(board, colors, @renaming(factored))
}

// Finds the board's symmetries and builds their tables, which may take about max_bytes of memory.
pub fn Symmetries.new(
  board: Board,
  max_bytes: Size = default_max_bytes,
) -> Symmetries<colors, words> fails Problem {
  claim terminates
  claim if succeeds {
    result.board == board and result.cell_count == board.cell_count
  }

  claim if succeeds {
    boards.is_valid(board, colors) and board.cell_count <= 64 * words
  }

  cell_count = board.cell_count
  if cell_count > 64 * words { fail :too_few_words(cell_count.ceil_div(64)) }
  rules = Rules.new(board, colors)
  lane_bytes = bytes_per_lane(u32(cell_count))

  // This is about the most that a shuffle may need, apart from the tables that apply it. It isn't
  // known yet how much the shuffles will share.
  bytes_each = lane_bytes + 24 * (cell_count + colors) + 128
  factored = find_shuffles(rules, max_bytes / bytes_each) else fail :tables_too_large(max_bytes)
  transforms = transforms_of<colors>(factored, proof_only(board))
  room = max_bytes - transforms.size * bytes_each - spare_lanes(transforms.size) * lane_bytes
  shuffles = Shuffles<words>.new(factored, room) else fail :tables_too_large(max_bytes)
  twins = Twins<colors>.new(rules)
  swaps_colors = transforms.any(transform => transform.origins != transforms[0].origins)
  tiebreakers = Tiebreakers<colors>.new(transforms, twins)

  // allow(slow-guard): This is checked once, so that reducing can rely on it.
  Symmetries {
    cell_count,
    transforms,
    fingerprints: Fingerprints.new(factored),
    factored,
    shuffles,
    twins,
    swaps_colors,
    tiebreakers,
    board: proof_only(board),
  }
}

// Returns none if there are more than `limit`. The search's memory is free again afterward.
fn find_shuffles(rules: Rules, limit: Size) -> Factored? {
  claim if result is some(factored) {
    factored.cell_count == rules.board.cell_count
      and factored.color_count == rules.teams.size
      and factored.is_allowed_on(rules.board)
      and factored.is_in_range()
      and factored.is_well_numbered()
  }

  group = try find_symmetries(rules, u32(min(limit, u32.max_value())))
  Factored.new(
    group,
    (stride, slide_count) => is_useful_stride(stride, slide_count, u32(group.size)),
  )
}

// Returns a transform for each way that the cells can be rearranged, starting with the one that
// changes nothing. Swaps of colors that need no cell to move aren't listed, but they are used.
pub fn Symmetries.transforms(self) -> [Transform<colors>] {
  claim result.size > 0 and every transform in result { @allows(transform) }

  @transforms
}

// Returns what a transform turns a position into.
pub simd fn Symmetries.apply(
  self,
  transform: Transform<colors>,
  position: Position<colors, words>,
) -> Position<colors, words> {
  claim never allocates
  claim never panics except [Symmetries.shuffle_of]
  claim if @allows(transform) { @renaming(transform).turns(position, result) } by {
    shuffling_each_color(@renaming(transform).cells, transform.origins, position, result)
  }

  shuffle = @shuffle_of(transform)
  proof factors_are_sound(@shuffles, @factored, shuffle)
  @shuffles.apply(@factored, shuffle, transform.recolor(position))
}

// Returns the position that a transform turns into this one.
pub fn Symmetries.restore(
  self,
  transform: Transform<colors>,
  position: Position<colors, words>,
) -> Position<colors, words> {
  claim never allocates
  claim never panics except [Symmetries.shuffle_of]
  claim if @allows(transform) { @renaming(transform).inverse().turns(position, result) }

  @apply(@inverse(transform), position)
}

// Returns the transform that undoes this one.
pub fn Symmetries.inverse(self, transform: Transform<colors>) -> Transform<colors> {
  claim never panics except [Symmetries.shuffle_of]
  claim if @allows(transform) {
    @allows(result) and @renaming(result) == @renaming(transform).inverse()
  } by {
    inverse_is_listed(@factored, transform.shuffle, transform.origins)
    inverse_is_unique(result.origins, transform.origins)
    inverse_is_allowed(@board, colors, @renaming(transform))
  }

  origins = origins_of<colors>(transform.origins)
  proof inverse_is_unique(origins, transform.origins)
  Transform { shuffle: @factored.inverses[@shuffle_of(transform)], origins }
}

inline fn Symmetries.shuffle_of(self, transform: Transform<colors>) -> u32 {
  if transform.shuffle >= @transforms.size { panic("this transform is for another board") }
  transform.shuffle
}

fn transforms_of<colors>(factored: Factored, board: ProofOnly<Board>) -> List<Transform<colors>> {
  proved require factored.color_count == colors,
    factored.is_allowed_on(board),
    factored.is_well_numbered()
  claim result.size == factored.factors.size
  claim are_transforms_of(result, factored, board)

  var transforms = List<Transform<colors>>()
  transforms.reserve_exact(factored.factors.size)
  for shuffle in 0..factored.factors.size {
    images = factored.colors(u32(shuffle))
    origins = origins_of<colors>(images)
    proof inverse_is_unique(origins, images)
    transforms.push(Transform { shuffle: u32(shuffle), origins })
  }

  transforms
}

// Takes what each color becomes, and returns what each used to be.
inline fn origins_of<colors>(images: [u32]) -> [u32; colors] {
  require images.size == colors
  claim if is_one_to_one(images, colors) { undoes(result, images) }

  var origins = [u32(0); colors]
  for origin, color in images { origins[color] = u32(origin) }
  origins
}

inline fn Transform.recolor<colors, words>(
  self,
  position: Position<colors, words>,
) -> Position<colors, words> {
  claim @recolors(position, result)

  var recolored = position
  for color in 0..colors { recolored.bits[color] = position.bits[@origins[color]] }
  recolored
}
