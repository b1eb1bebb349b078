// Finds the finalists among any number of shuffles.
//
// A bitboard is cut into chunks of up to 8 cells, and each chunk that isn't empty looks up a row of
// many vectors. The row has the bases' lanes once for each slide. A chunk that's one stride further
// on needs the same row, only starting one slide later and wrapping round. So only the chunks of
// the first stride have rows, which on a torus are few enough to stay in the cache.

import ./bits { window }
import ./factors { Factored }
import ./keys { key_of, least_of, scrambled }
import ./position { Position }

const lanes = 32

// A tile is the vectors that are worked on at one time. This many fit in registers.
const max_tile_size = 8

// A chunk has at most this many cells.
const max_width = 8

// Chunks average at least 4 cells, unless the whole board is smaller than that.
const max_chunks_per_word = 16

type Width = Int where 0 <= it <= max_width

type Vector = [u16; lanes]

// Reads the row that starts at vector `row` of the table, from `offset` vectors in.
type Lookup { row: u32 = 0, offset: u32 = 0 }

// Covers the cells from `start` on that are in the mask. `lookup` is for the value 0.
type Chunk { start: u32, mask: u8, lookup: Lookup }

// The least fingerprint of a position's images, and the shuffle that has it unless that may be a
// tie.
pub data Lead { least: u16, only: Size? }

pub type WidePrints {
  chunks: List<Chunk>,
  vector_count: u32,
  // A row may repeat its first few vectors at its end, so that a tile never has to wrap.
  row_size: u32,
  table: List<Vector>,
  // Says which shuffle each lane of a row is for, unless the lane is unused.
  shuffles: List<[u32; lanes]>,
  // Has all bits set in the lanes that hold no shuffle, so that they can't lower the least.
  unused: List<Vector>,
}
  where vector_count > 0
    and shuffles.size == Int(vector_count).round_up(max_tile_size)
    and unused.size == shuffles.size
    and table.size <= u32.max_value()
    and every chunk in chunks {
      chunk.lookup.offset < vector_count
        and Int(chunk.lookup.row) + Int(chunk.mask) * row_size + vector_count + max_tile_size
          <= table.size
    }

pub fn WidePrints.new(factored: Factored) -> WidePrints {
  stride = u32(factored.stride)
  slide_count = Int(u32(factored.factors.size / factored.base_cells.count))
  vectors_per_slide = factored.base_cells.count.ceil_div(lanes)
  vector_count = u32(slide_count * vectors_per_slide)
  row_size = if slide_count == 1 { vector_count } else { vector_count + max_tile_size - 1 }
  padded_count = Int(vector_count).round_up(max_tile_size)
  var shuffles = List.filled(padded_count, [u32(0); lanes])
  var unused = List.filled(padded_count, [u16.max_value(); lanes])
  for shuffle, factors in factored.factors {
    steps = if factors.slide == 0 { 0 } else { Int(factors.slide / stride) }
    (vector, lane) = (steps * vectors_per_slide + factors.base / lanes, factors.base % lanes)
    shuffles[vector][lane] = u32(shuffle)
    unused[vector][lane] = 0
  }

  var chunks = List<Chunk>(), table = List<Vector>(), start: Size = 0
  widths = even_widths(stride)
  table.reserve_exact(widths.sum(width => 1 << width) * row_size + max_tile_size)
  for width in widths {
    row = u32(table.size)
    table.grow_by(row_size, [0; lanes])
    for cell in start..start + width {
      keys = List.filled_by(row_size, at => keys_of(factored, shuffles[at % vector_count], cell))
      add_rows_with_keys(edit table, row, keys)
    }

    for steps in 0..slide_count {
      chunks.push(Chunk {
        start: u32(steps * stride + start),
        mask: u8((1 << width) - 1),
        lookup: Lookup { row, offset: u32(steps * vectors_per_slide) },
      })
    }

    start += width
  }

  // The last tile of a row may run past its end.
  table.grow_by(max_tile_size, [0; lanes])

  // allow(slow-guard): This is checked once, so that reducing can rely on it.
  WidePrints { chunks, vector_count, row_size, table, shuffles, unused }
}

// Cuts a stride into chunks. Even widths need the fewest rows.
fn even_widths(stride: u32) -> List<Width> {
  count = Int(stride).ceil_div(max_width)
  var widths = List<Width>(), left = Int(stride)
  for to_come in reverse 0..count {
    width = left / (to_come + 1)
    widths.push(width)
    left -= width
  }

  widths
}

fn keys_of(factored: Factored, shuffles: [u32; lanes], cell: Int) -> Vector {
  var keys = [u16(0); lanes]
  for lane, shuffle in shuffles { keys[lane] = key_of(factored.image(shuffle, cell)) }
  keys
}

// Doubles the rows from `first` on, by adding each again with one more cell.
fn add_rows_with_keys(edit table: List<Vector>, first: Size, keys: [Vector]) {
  require keys.size > 0

  for row in first..table.size by keys.size {
    for at, some_keys in keys {
      var vector = table[row + at]
      for lane in 0..lanes { vector[lane] ^= some_keys[lane] }
      table.push(vector)
    }
  }
}

// Whether it only names shuffles that exist, and positions of this many words have room for its
// lookups.
pub fn WidePrints.fits(self, shuffle_count: Size, words: Size) -> Bool {
  @chunks.size <= max_chunks_per_word * words
    and @shuffles.all(vector => vector.all(shuffle => shuffle < shuffle_count))
}

spec fn WidePrints.are_listed(self, lookups: [Lookup], ends: [Size]) -> Bool {
  count = ends.last() else 0
  are_ends(ends, count) and @can_read(lookups, count)
}

spec fn WidePrints.can_read(self, lookups: [Lookup], count: Int) -> Bool {
  0 <= count <= lookups.size and every at in 0..count {
    lookups[at].offset < @vector_count
      and Int(lookups[at].row) + @vector_count + max_tile_size <= @table.size
  }
}

spec fn are_ends(ends: [Size], count: Int) -> Bool {
  every color, end in ends { end <= count and (color == 0 or ends[color - 1] <= end) }
}

pub fn WidePrints.lead<colors, words>(self, position: Position<colors, words>) -> Lead {
  require @chunks.size <= max_chunks_per_word * words

  // Whole tiles would spend too much of their work past the end of these short rows.
  if @vector_count is 9..=12 { return @lead_by_tiles<4, colors, words>(position) }
  @lead_by_tiles<max_tile_size, colors, words>(position)
}

simd fn WidePrints.lead_by_tiles<tile_size, colors, words>(
  self,
  position: Position<colors, words>,
) -> Lead {
  require @chunks.size <= max_chunks_per_word * words
  claim never panics
  claim if result.only is some(shuffle) {
    any vector in @shuffles {
      any listed in vector { listed == shuffle }
    }
  }

  var lookups = [Lookup {}; max_chunks_per_word * words * colors]
  ends = @list_lookups(edit lookups, position)

  // Each lane keeps its two least fingerprints, and which vector the least was in.
  var least = [u16.max_value(); lanes], second = copy least, places = [u16(0); lanes]
  for first in 0..@vector_count by tile_size {
    invariant every place in places { place < @shuffles.size }

    prove first + tile_size <= @shuffles.size
    prints = @tile_prints<tile_size, colors>(first, lookups, ends)
    for at in 0..tile_size {
      invariant every earlier in places { earlier < @shuffles.size }

      place = u16.wrap(first + at)
      for lane in 0..lanes {
        invariant every earlier in places { earlier < @shuffles.size }

        print = prints[at][lane]
        second[lane] = min(second[lane], max(least[lane], print))
        places[lane] = if print < least[lane] { place } else { places[lane] }
        least[lane] = min(least[lane], print)
      }
    }
  }

  best = least_of(least)
  winners = lanes_with(least, best)
  may_tie = (winners & (winners -% 1)) != 0 or lanes_with(second, best) != 0

  // The places have wrapped around if a row is this long.
  if may_tie or @vector_count > u16.max_value() { return Lead { least: best, only: none } }
  lane = winners.trailing_zeros()
  Lead { least: best, only: Size(@shuffles[places[lane]][lane]) }
}

// Calls visit with each shuffle whose image of the position has this fingerprint.
pub fn WidePrints.each_with_print<colors, words>(
  self,
  position: Position<colors, words>,
  print: u16,
  visit: fn(Size),
) {
  require @chunks.size <= max_chunks_per_word * words

  var lookups = [Lookup {}; max_chunks_per_word * words * colors]
  ends = @list_lookups(edit lookups, position)
  for first in 0..@vector_count by max_tile_size {
    for at, found in @find_in_tile(first, lookups, ends, print) {
      var left = found
      while left != 0 {
        visit(@shuffles[first + at][left.trailing_zeros()])
        left &= left - 1
      }
    }
  }
}

// Calls visit with each shuffle, and the fingerprint of its image of the position.
pub inline fn WidePrints.each_print<colors, words>(
  self,
  position: Position<colors, words>,
  visit: fn(Size, u16),
) {
  require @chunks.size <= max_chunks_per_word * words

  var lookups = [Lookup {}; max_chunks_per_word * words * colors]
  ends = @list_lookups(edit lookups, position)
  for first in 0..@vector_count by max_tile_size {
    for at, prints in @whole_tile_prints(first, lookups, ends) {
      for lane, print in prints {
        if @unused[first + at][lane] == 0 { visit(@shuffles[first + at][lane], print) }
      }
    }
  }
}

simd fn WidePrints.whole_tile_prints<colors>(
  self,
  first: u32,
  lookups: [Lookup],
  ends: [Size; colors],
) -> [Vector; max_tile_size] {
  proved require @are_listed(lookups, ends), first < @vector_count, first % max_tile_size == 0
  claim never panics

  @tile_prints<max_tile_size, colors>(first, lookups, ends)
}

// Returns the lanes of each of a tile's vectors that hold a shuffle with this fingerprint.
simd fn WidePrints.find_in_tile<colors>(
  self,
  first: u32,
  lookups: [Lookup],
  ends: [Size; colors],
  print: u16,
) -> [u32; max_tile_size] {
  proved require @are_listed(lookups, ends), first < @vector_count, first % max_tile_size == 0
  claim never panics

  prints = @tile_prints<max_tile_size, colors>(first, lookups, ends)
  var found = [u32(0); max_tile_size]
  for at in 0..max_tile_size {
    found[at] = lanes_with(prints[at], print) & lanes_with(@unused[first + at], 0)
  }

  found
}

// Lists a lookup for each chunk that isn't empty, and returns where each color's lookups end.
inline fn WidePrints.list_lookups<colors, words>(
  self,
  edit lookups: [Lookup],
  position: Position<colors, words>,
) -> [Size; colors] {
  require colors * @chunks.size <= lookups.size
  claim never panics
  claim @are_listed(lookups, result)

  var ends: [Size; colors] = [0; colors], count = 0
  for color in 0..colors {
    invariant are_ends(ends[..color], count) and count == (ends[..color].last() else 0)
    invariant @can_read(lookups, count) and count <= color * @chunks.size

    spec before = count
    for done, chunk in @chunks {
      invariant @can_read(lookups, count) and before <= count <= before + done

      bits = position.bits[color]
      from_start = if words == 1 {
        bits[0] >> (chunk.start % 64)
      } else {
        window(bits, chunk.start)
      }

      value = u32(u8.wrap(from_start) & chunk.mask)
      prove value <= chunk.mask and value * @row_size <= chunk.mask * @row_size
      lookups[count] = Lookup { ..chunk.lookup, row: chunk.lookup.row + value * @row_size }
      count += Int(value != 0)
    }

    ends[color] = count
  }

  ends
}

// Returns the fingerprints in a tile that starts at this vector of a row.
inline fn WidePrints.tile_prints<tile_size, colors>(
  self,
  first: u32,
  lookups: [Lookup],
  ends: [Size; colors],
) -> [Vector; tile_size] {
  proved require @are_listed(lookups, ends), first < @vector_count, first % tile_size == 0
  claim never panics

  var prints = [[u16(0); lanes]; tile_size], start: Size = 0
  for end in ends {
    var hashes = [[u16(0); lanes]; tile_size]
    for lookup in lookups[start..end] {
      ahead = Int(lookup.offset) + first
      from = lookup.row + ahead - (if ahead < @vector_count { 0 } else { Int(@vector_count) })
      vectors = @table[from..from + tile_size]
      for at in 0..tile_size {
        for lane in 0..lanes { hashes[at][lane] ^= vectors[at][lane] }
      }
    }

    for at in 0..tile_size {
      for lane in 0..lanes { prints[at][lane] +%= scrambled(hashes[at][lane]) }
    }

    start = end
  }

  unused = @unused[first..Int(first) + tile_size]
  for at in 0..tile_size {
    for lane in 0..lanes { prints[at][lane] |= unused[at][lane] }
  }

  prints
}

inline fn lanes_with(vector: Vector, wanted: u16) -> u32 {
  claim if vector.has(wanted) { result != 0 }

  var found: u32 = 0
  for lane in 0..lanes {
    found |= if vector[lane] == wanted { u32(1) << lane } else { 0 }
  }

  found
}
