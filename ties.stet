// Narrows down finalists to contenders, by comparing their images one color at a time. The words
// are explained in reducing.stet.
//
// A fingerprint ignores which color is which, so on a board that's full of numbered tiles every
// shuffle is a finalist. The greatest image wins, and the first color or two nearly always say
// which that is. Only finalists that would lose are dropped, so no representative depends on this.

part of symmetry

// With no more colors than this, a whole candidate costs little more than one of its colors.
const few_colors = 4

// Reducing allocates nothing, so it narrows down at most this many finalists at a time.
const batch_size = 256

type Batch = [u32; batch_size]

// Says which of a candidate's bitboards can be worked out without sorting its twins.
type Tiebreakers<colors> {
  // Says of each color whether every shuffle leaves it as it is.
  fixed_colors: [Bool; colors],
  // Sorting leaves this many of the lowest colors as they are, since none of them has a twin.
  unsorted_count: Size,
  // Sorting gives the next color the greatest bitboard among these, which are itself and the same
  // kind of piece of each of its twins. There are none if no color has a twin, or if its side is
  // compared by another kind first.
  rivals: List<Size>,
} where unsorted_count <= colors and every color in rivals { color < colors }

fn Tiebreakers.new(transforms: [Transform<colors>], twins: Twins<colors>) -> Tiebreakers<colors> {
  var fixed_colors = [false; colors]
  for color in 0..colors {
    fixed_colors[color] = transforms.all(it => it.origins[color] == color)
  }

  first = twins.previous.filter_map(twin => twin).min() else colors
  var rivals = List<Size>(), last = first
  if first < colors and twins.leading_color(first) == first {
    rivals.push(first)
    for player, twin in twins.previous {
      if twin != last { continue }
      rivals.push(twins.leading_color(player))
      last = player
    }
  }

  // allow(slow-guard): This is checked once, so that reducing can rely on it.
  Tiebreakers { fixed_colors, unsorted_count: first, rivals }
}

// Is a quick test that spares other positions any cost. Narrowing would stop at once if the first
// color had several pieces.
inline fn Symmetries.may_be_tiles(self, position: Position<colors, words>) -> Bool {
  if colors <= few_colors { return false }
  first = position.bits[0]
  only_cell(without(first, @shuffles.spare_bits)) is not none or @shuffles.is_uniform(first)
}

spec fn Symmetries.take_part(self, shuffles: [u32], mover: Int?) -> Bool {
  every shuffle in shuffles { @takes_part(shuffle, mover) }
}

// Has the first `count` shuffles of the batch, unless too many have tied and the count is none.
spec fn Symmetries.is_listed(self, batch: Batch, count: Size?, mover: Int?) -> Bool {
  opaque

  (count else 0) <= batch_size and @take_part(batch[..count else 0], mover)
}

// Puts the contenders in the batch, and returns how many they are. Returns none if they don't fit.
simd fn Symmetries.list_contenders(
  self,
  edit batch: Batch,
  position: Position<colors, words>,
  mover: Int?,
) -> Size? {
  proved require if mover is some(color) { 0 <= color < colors }
  claim never panics
  claim terminates
  claim if result is some(count) { count <= batch_size and @take_part(batch[..count], mover) }

  var listed: Size? = 0
  if @is_full_of_tiles(position) {
    for shuffle in 0..@transforms.size {
      if mover is some(color) and not @can_put_first(shuffle, color) { continue }
      listed = @add_finalist(edit batch, listed, shuffle, position, mover)
    }
  } else if mover is some(color) {
    // Tiles nearly always tie, and `each_finalist_among` would then work out each fingerprint
    // twice.
    _ = @fingerprints.each_leader(position, (shuffle, print, to_beat) => {
      if not @can_put_first(shuffle, color) { return false }
      if print < to_beat { listed = 0 }
      listed = @add_finalist(edit batch, listed, shuffle, position, mover)
      true
    })
  } else {
    @fingerprints.each_finalist(position, shuffle => {
      // The search needs this as a goal of its own.
      prove shuffle < @transforms.size
      listed = @add_finalist(edit batch, listed, shuffle, position, mover)
    })
  }

  // Two finalists are often a position and its mirror image, which no color would tell apart.
  count = try listed
  if count <= 2 { count } else { @narrow(edit batch[..count], position, mover) }
}

// Adds a shuffle after the first `count`, and returns the new count.
inline fn Symmetries.add_finalist(
  self,
  edit batch: Batch,
  count: Size?,
  shuffle: Size,
  position: Position<colors, words>,
  mover: Int?,
) -> Size? {
  proved require @is_listed(batch, count, mover), @takes_part(shuffle, mover)
  claim never panics
  claim @is_listed(batch, result, mover)

  var at = try count
  if at == batch_size {
    at = @narrow(edit batch, position, mover)

    // With less room than this, the same shuffles would be compared again and again.
    if at > batch_size / 2 { return none }
  }

  batch[at] = u32(shuffle)
  at + 1
}

// Whether each cell has one tile, which is a color's only piece, and no other color tells the cells
// apart. Every image then has the same bitboards in another order, and so the same fingerprint.
inline fn Symmetries.is_full_of_tiles(self, position: Position<colors, words>) -> Bool {
  if colors < @cell_count { return false }
  var covered = Position<1, words> {}, count = 0
  for bitboard in position.bits {
    if only_cell(without(bitboard, @shuffles.spare_bits)) is some(cell) {
      if covered.has(0, cell) { return false }
      covered.add(0, cell)
      count += 1
    } else if not @shuffles.is_uniform(bitboard) {
      return false
    }
  }

  count == @cell_count
}

// Moves the shuffles that may still win to the front, and returns how many they are. It stops at a
// color that has several pieces, since comparing those would cost as much as the candidates do.
fn Symmetries.narrow(
  self,
  edit shuffles: [u32],
  position: Position<colors, words>,
  mover: Int?,
) -> Size {
  proved require @take_part(shuffles, mover)
  require if mover is some(color) { 0 <= color < colors }
  claim never panics
  claim result <= shuffles.size and @take_part(shuffles, mover)

  var count = shuffles.size
  for color in 0..@tiebreakers.unsorted_count {
    invariant count <= shuffles.size and @take_part(shuffles, mover)

    if @tiebreakers.fixed_colors[color] and @shuffles.is_uniform(position.bits[color]) { continue }
    for word in 0..words {
      count = @narrow_by_word(edit shuffles[..count], position, color, word) else return count
      if count <= 1 { return count }
    }
  }

  // Sorting gives the next color the greatest of its rivals' bitboards, but the first player has to
  // get the mover's. The colors after that would depend on the whole sort.
  player = mover.map(color => @twins.player_numbers[color])
  is_movers = player is not none and @tiebreakers.unsorted_count == 0
  left = keep_greatest(edit shuffles[..count], shuffle => {
    var greatest: u64 = 0
    for rival in @tiebreakers.rivals {
      origin = @transforms[shuffle].origins[rival]
      if is_movers and player != @twins.player_numbers[origin] { continue }
      greatest = max(greatest, try @shuffled_word(shuffle, position.bits[origin], 0))
    }

    greatest
  })

  left else count
}

// This is `keep_greatest`, by one word of a color that has no twins.
simd fn Symmetries.narrow_by_word(
  self,
  edit shuffles: [u32],
  position: Position<colors, words>,
  color: Size,
  word: Size,
) -> Size? {
  require color < colors, word < words
  proved require @take_part(shuffles, none)
  claim never panics
  claim (result else 0) <= shuffles.size
  claim every shuffle in shuffles { (old shuffles).has(shuffle) }

  // This loop is quicker, since it needn't look up each shuffle's colors.
  if @tiebreakers.fixed_colors[color] {
    bitboard = position.bits[color]
    return keep_greatest(edit shuffles, shuffle => @shuffled_word(shuffle, bitboard, word))
  }

  keep_greatest(edit shuffles, shuffle => {
    @shuffled_word(shuffle, position.bits[@transforms[shuffle].origins[color]], word)
  })
}

// Returns one word of a bitboard's image, or none if that would take the tables.
inline fn Symmetries.shuffled_word(self, shuffle: u32, bitboard: [u64; words], word: Size) -> u64? {
  require word < words
  proved require shuffle < @transforms.size
  claim never panics

  pieces = without(bitboard, @shuffles.spare_bits)
  cell = only_cell(pieces)
    else return if @shuffles.is_uniform(bitboard) { bitboard[word] } else { none }
  target = @factored.image(shuffle, cell)
  spare = bitboard[word] ^ pieces[word]
  if words == 1 or word == target >> 6 { spare | (u64(1) << (target & 63)) } else { spare }
}

// Moves the shuffles that have the greatest key to the front, and returns how many they are.
// Returns none if one has no key.
inline fn keep_greatest(edit shuffles: [u32], key_of: fn(u32) -> u64?) -> Size? {
  var greatest: u64 = 0, count: Size = 0
  for at in 0..shuffles.size {
    invariant count <= at and every shuffle in shuffles { (old shuffles).has(shuffle) }

    key = try key_of(shuffles[at])
    if key < greatest { continue }
    if key > greatest { (greatest, count) = (key, 0) }
    shuffles.swap(count, at)
    count += 1
  }

  count
}
