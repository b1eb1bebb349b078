// Picks out the few shuffles that can lead to a position's representative, without applying any.
//
// Each image of a position has a 16-bit fingerprint, and the representative is among those whose
// fingerprint is least. Those are the finalists. A bitboard's hash is the XOR of its cells' keys,
// so it can be put together from a lookup for each byte. A row of a table has a lane for each
// shuffle, and one vector instruction works on many of them.
//
// This is sound because a fingerprint depends only on the image, and ignores which color is which.
// So symmetric positions have the same fingerprints, in another order. Changing how they're
// computed changes the representatives, which callers may have saved.

import ./factors { Factored }
import ./narrow_prints { Finalists, NarrowPrints }
import ./position { Position }
import ./wide_prints { WidePrints }

// Most boards have at most 8 symmetries, and short rows keep their tables in the fastest cache.
pub type Fingerprints =
  | up_to_8(NarrowPrints<8, 2080>)
  | up_to_32(NarrowPrints<32, 8224>)
  | up_to_64(NarrowPrints<64, 16_416>)
  | up_to_128(NarrowPrints<64, 16_416>, NarrowPrints<64, 16_416>)
  | wide(WidePrints)

pub fn Fingerprints.new(factored: Factored) -> Fingerprints {
  match factored.factors.size {
    0..=8 => :up_to_8(NarrowPrints.new(factored))
    9..=32 => :up_to_32(NarrowPrints.new(factored))
    33..=64 => :up_to_64(NarrowPrints.new(factored))
    65..=128 => :up_to_128(NarrowPrints.new(factored), NarrowPrints.new(factored, 64))
    else => :wide(WidePrints.new(factored))
  }
}

// Whether it's safe to use with this many shuffles, and positions of this many words.
pub fn Fingerprints.fits(self, shuffle_count: Size, words: Size) -> Bool {
  match self {
    :up_to_8(prints) => prints.fits(shuffle_count)
    :up_to_32(prints) => prints.fits(shuffle_count)
    :up_to_64(prints) => prints.fits(shuffle_count)
    :up_to_128(low, high) => low.fits(shuffle_count) and high.fits(shuffle_count - 64)
    :wide(prints) => prints.fits(shuffle_count, words)
  }
}

// Whether sliding a board by this many cells would be worth it. A few shuffles have small tables
// anyway. Many would need too many lookups if a stride were much shorter than a byte, and their
// bases should come close to filling whole vectors.
pub fn is_useful_stride(stride: Size, slide_count: Size, shuffle_count: u32) -> Bool {
  require slide_count > 0

  base_count = shuffle_count / slide_count
  shuffle_count > 128 and stride >= 6 and 4 * base_count.round_up(32) <= 5 * base_count
}

// Each shuffle has a lane of the tables.
pub fn bytes_per_lane(cell_count: u32) -> Size { Int(cell_count).ceil_div(8) * 256 * 2 }

// Returns the most lanes' worth of padding that the tables for this many shuffles have.
pub fn spare_lanes(shuffle_count: Size) -> Size {
  match shuffle_count {
    0..=8 => 8 - shuffle_count
    9..=32 => 32 - shuffle_count
    33..=64 => 64 - shuffle_count
    65..=128 => 128 - shuffle_count
    else => 64
  }
}

// Calls visit, in any order, with each shuffle whose image of the position has the least
// fingerprint. There's always at least one, and seldom more unless the position is itself
// symmetric.
pub inline fn Fingerprints.each_finalist<colors, words>(
  self,
  position: Position<colors, words>,
  visit: fn(Size),
) {
  (first, second) = match self {
    :up_to_8(prints) => (prints.finalists(position).lanes, u64(0))
    :up_to_32(prints) => (prints.finalists(position).lanes, u64(0))
    :up_to_64(prints) => (prints.finalists(position).lanes, u64(0))
    :up_to_128(low, high) => play_off(low.finalists(position), high.finalists(position))
    :wide(prints) => {
      lead = prints.lead(position)
      match lead.only {
        some(shuffle) => visit(shuffle)
        none => prints.each_with_print(position, lead.least, visit)
      }

      return
    }
  }

  for half, lanes in [first, second] {
    var from: Size = 0
    while next_lane(lanes, from) is some(lane) {
      visit(64 * half + lane)
      from = lane + 1
    }
  }
}

// Is a quicker way to the usual answer. Returns none if several shuffles may tie.
pub inline fn Fingerprints.only_finalist<colors, words>(
  self,
  position: Position<colors, words>,
) -> Size? {
  match self {
    :up_to_8(prints) => only_lane(prints.finalists(position).lanes)
    :up_to_32(prints) => only_lane(prints.finalists(position).lanes)
    :up_to_64(prints) => only_lane(prints.finalists(position).lanes)
    :up_to_128(low, high) => match play_off(low.finalists(position), high.finalists(position)) {
      (first, 0) => only_lane(first)
      (0, second) => only_lane(second).map(lane => 64 + lane)
      else => none
    }
    :wide(prints) => prints.lead(position).only
  }
}

// This is `each_finalist`, as if the only shuffles were those that qualify.
pub inline fn Fingerprints.each_finalist_among<colors, words>(
  self,
  position: Position<colors, words>,
  qualifies: fn(Size) -> Bool,
  visit: fn(Size),
) {
  var only: Size? = none
  least = @each_leader(position, (shuffle, print, to_beat) => {
    invariant if only is some(leader) { qualifies(leader) }

    if not qualifies(shuffle) { return false }
    only = if print < to_beat { shuffle } else { none }
    true
  })

  match only {
    some(shuffle) => visit(shuffle)
    none => @each_print(position, (shuffle, print) => {
      if print == least and qualifies(shuffle) { visit(shuffle) }
    })
  }
}

// Returns the least fingerprint among the shuffles that `accept` is true of. It's offered each
// shuffle whose fingerprint beats or equals the least so far, along with those two fingerprints. So
// the finalists are the last one that beats it, and all that are accepted after that.
pub inline fn Fingerprints.each_leader<colors, words>(
  self,
  position: Position<colors, words>,
  accept: fn(Size, u16, Int) -> Bool,
) -> Int {
  var least = Int(u16.max_value()) + 1
  @each_print(position, (shuffle, print) => {
    if print <= least and accept(shuffle, print, least) { least = print }
  })

  least
}

// Calls visit with each shuffle, and the fingerprint of its image of the position.
inline fn Fingerprints.each_print<colors, words>(
  self,
  position: Position<colors, words>,
  visit: fn(Size, u16),
) {
  match self {
    :up_to_8(prints) => prints.each_print(position, visit)
    :up_to_32(prints) => prints.each_print(position, visit)
    :up_to_64(prints) => prints.each_print(position, visit)
    :up_to_128(low, high) => {
      low.each_print(position, visit)
      high.each_print(position, (lane, print) => visit(64 + lane, print))
    }
    :wide(prints) => prints.each_print(position, visit)
  }
}

// Returns the first of these lanes from a place on.
inline fn next_lane(lanes: u64, from: Size) -> Size? {
  claim if result is some(lane) { from <= lane < 64 and has_bit(lanes, lane) }

  if from >= 64 or lanes >> from == 0 { return none }
  from + (lanes >> from).trailing_zeros()
}

inline fn only_lane(lanes: u64) -> Size? {
  if (lanes & (lanes -% 1)) == 0 { lanes.trailing_zeros() } else { none }
}

// Returns the lanes of each half that are finalists of the whole.
inline fn play_off(low: Finalists, high: Finalists) -> (u64, u64) {
  (
    if low.least <= high.least { low.lanes } else { 0 },
    if high.least <= low.least { high.lanes } else { 0 },
  )
}
