// Finds the finalists among any number of shuffles.
//
// A bitboard is cut into chunks of up to 8 cells, and each chunk that isn't empty looks up a row of
// many vectors. The row has the bases' lanes once for each turn. A chunk that's one stride further
// on needs the same row, only starting one turn later and wrapping round. So only the chunks of the
// first stride have rows, which on a torus are few enough to stay in the cache.

import ./bits { window }
import ./factors { Factored }
import ./keys { key_of, least_of, scrambled }
import ./position { Position }

const lanes = 32

// A tile is the vectors that are worked on at one time. This many fit in registers.
const max_tile_size = 8

// A chunk has at most this many cells.
const max_width = 8

// Chunks average at least 4 cells, unless the whole board is smaller than that.
const max_chunks_per_word = 16

type Vector = [u16; lanes]

// Reads the row that starts at vector `row` of the table, from `offset` vectors in.
type Lookup { row: u32 = 0, offset: u32 = 0 }

// Covers the cells from `start` on that are in the mask. `lookup` is for the value 0.
type Chunk { start: u32, mask: u8, lookup: Lookup }

// The least fingerprint of a position's images, and the shuffle that has it unless that may be a
// tie.
pub data Lead { least: u16, only: Size? }

pub type WidePrints {
  chunks: List<Chunk>,
  vector_count: u32,
  // A row may repeat its first few vectors at its end, so that a tile never has to wrap.
  row_size: u32,
  table: List<Vector>,
  // Says which shuffle each lane of a row is for, unless the lane is unused.
  shuffles: List<[u32; lanes]>,
  // Has all bits set in the lanes that hold no shuffle, so that they can't lower the least.
  unused: List<Vector>,
}

pub fn WidePrints.new(factored: Factored) -> WidePrints {
  stride = factored.stride
  turn_count = factored.factors.size / factored.base_cells.count
  vectors_per_turn = factored.base_cells.count.ceil_div(lanes)
  vector_count = turn_count * vectors_per_turn
  row_size = if turn_count == 1 { vector_count } else { vector_count + max_tile_size - 1 }
  var prints = WidePrints {
    chunks: [],
    vector_count: u32(vector_count),
    row_size: u32(row_size),
    table: [],
    shuffles: List.filled(vector_count, [0; lanes]),
    unused: List.filled(vector_count.round_up(max_tile_size), [u16.max_value(); lanes]),
  }

  for shuffle, factors in factored.factors {
    turns = if factors.turn == 0 { 0 } else { factors.turn / stride }
    (vector, lane) = (turns * vectors_per_turn + factors.base / lanes, factors.base % lanes)
    prints.shuffles[vector][lane] = u32(shuffle)
    prints.unused[vector][lane] = 0
  }

  // Chunks of even widths need the fewest rows.
  chunk_count = stride.ceil_div(max_width)
  starts = List.filled_by(chunk_count + 1, chunk => chunk * stride / max(chunk_count, 1))
  var row_count = 0
  for chunk in 0..chunk_count { row_count += 1 << (starts[chunk + 1] - starts[chunk]) }
  prints.table.reserve_exact(row_count * row_size + max_tile_size)
  for chunk in 0..chunk_count {
    (start, end, row) = (starts[chunk], starts[chunk + 1], u32(prints.table.size))
    prints.add_rows(factored, start, end)
    for turns in 0..turn_count {
      prints.chunks.push(Chunk {
        start: u32(turns * stride + start),
        mask: u8((1 << (end - start)) - 1),
        lookup: Lookup { row, offset: u32(turns * vectors_per_turn) },
      })
    }
  }

  // The last tile of a row may run past its end.
  prints.table.grow_by(max_tile_size, [0; lanes])
  prints
}

// Adds a row for each value of the chunk that has these cells.
fn WidePrints.add_rows(edit self, factored: Factored, start: Size, end: Size) {
  first = @table.size
  @table.grow_by(@row_size, [0; lanes])
  for cell in start..end {
    keys = List.filled_by(@row_size, vector => {
      var some_keys = [u16(0); lanes]
      for lane, shuffle in @shuffles[vector % @vector_count] {
        some_keys[lane] = key_of(factored.image(shuffle, cell))
      }

      some_keys
    })

    for row in first..@table.size by @row_size {
      for at, some_keys in keys {
        var vector = @table[row + at]
        for lane in 0..lanes { vector[lane] ^= some_keys[lane] }
        @table.push(vector)
      }
    }
  }
}

pub fn WidePrints.lead<colors, words>(self, position: Position<colors, words>) -> Lead {
  // Whole tiles would spend too much of their work past the end of these short rows.
  if @vector_count is 9..=12 { return @lead_by_tiles<4, colors, words>(position) }
  @lead_by_tiles<max_tile_size, colors, words>(position)
}

simd fn WidePrints.lead_by_tiles<tile_size, colors, words>(
  self,
  position: Position<colors, words>,
) -> Lead {
  var lookups = [Lookup {}; max_chunks_per_word * words * colors]
  ends = @list_lookups(edit lookups, position)

  // Each lane keeps its two least fingerprints, and which vector the least was in.
  var least = [u16.max_value(); lanes], second = copy least, places = [u16(0); lanes]
  for first in 0..@vector_count by tile_size {
    prints = @tile_prints<tile_size, colors>(first, lookups, ends)
    for at in 0..tile_size {
      place = u16.wrap(first + at)
      for lane in 0..lanes {
        print = prints[at][lane]
        second[lane] = min(second[lane], max(least[lane], print))
        places[lane] = if print < least[lane] { place } else { places[lane] }
        least[lane] = min(least[lane], print)
      }
    }
  }

  best = least_of(least)
  winners = lanes_with(least, best)
  may_tie = (winners & (winners -% 1)) != 0 or lanes_with(second, best) != 0

  // The places have wrapped around if a row is this long.
  if may_tie or @vector_count > u16.max_value() { return Lead { least: best, only: none } }
  lane = winners.trailing_zeros()
  Lead { least: best, only: Size(@shuffles[places[lane]][lane]) }
}

// Calls visit with each shuffle whose image of the position has this fingerprint.
pub fn WidePrints.each_with_print<colors, words>(
  self,
  position: Position<colors, words>,
  print: u16,
  visit: fn(Size),
) {
  var lookups = [Lookup {}; max_chunks_per_word * words * colors]
  ends = @list_lookups(edit lookups, position)
  for first in 0..@vector_count by max_tile_size {
    for at, found in @find_in_tile(first, lookups, ends, print) {
      var left = found
      while left != 0 {
        visit(@shuffles[first + at][left.trailing_zeros()])
        left &= left - 1
      }
    }
  }
}

// Returns the lanes of each of a tile's vectors that hold a shuffle with this fingerprint.
simd fn WidePrints.find_in_tile<colors>(
  self,
  first: u32,
  lookups: [Lookup],
  ends: [Size; colors],
  print: u16,
) -> [u32; max_tile_size] {
  prints = @tile_prints<max_tile_size, colors>(first, lookups, ends)
  var found = [u32(0); max_tile_size]
  for at in 0..max_tile_size {
    found[at] = lanes_with(prints[at], print) & lanes_with(@unused[first + at], 0)
  }

  found
}

// Lists a lookup for each chunk that isn't empty, and returns where each color's lookups end.
inline fn WidePrints.list_lookups<colors, words>(
  self,
  edit lookups: [Lookup],
  position: Position<colors, words>,
) -> [Size; colors] {
  var ends: [Size; colors] = [0; colors], count = 0
  for color in 0..colors {
    for chunk in @chunks {
      bits = position.bits[color]
      from_start = if words == 1 {
        bits[0] >> (chunk.start % 64)
      } else {
        window(bits, chunk.start)
      }

      value = u32(u8.wrap(from_start) & chunk.mask)
      lookups[count] = Lookup { ..chunk.lookup, row: chunk.lookup.row + value * @row_size }
      count += Int(value != 0)
    }

    ends[color] = count
  }

  ends
}

// Returns the fingerprints in a tile that starts at this vector of a row.
inline fn WidePrints.tile_prints<tile_size, colors>(
  self,
  first: u32,
  lookups: [Lookup],
  ends: [Size; colors],
) -> [Vector; tile_size] {
  var prints = [[u16(0); lanes]; tile_size], start: Size = 0
  for end in ends {
    var hashes = [[u16(0); lanes]; tile_size]
    for lookup in lookups[start..end] {
      ahead = Int(lookup.offset) + first
      from = lookup.row + ahead - (if ahead < @vector_count { 0 } else { Int(@vector_count) })
      vectors = @table[from..from + tile_size]
      for at in 0..tile_size {
        for lane in 0..lanes { hashes[at][lane] ^= vectors[at][lane] }
      }
    }

    for at in 0..tile_size {
      for lane in 0..lanes { prints[at][lane] +%= scrambled(hashes[at][lane]) }
    }

    start = end
  }

  unused = @unused[first..Int(first) + tile_size]
  for at in 0..tile_size {
    for lane in 0..lanes { prints[at][lane] |= unused[at][lane] }
  }

  prints
}

inline fn lanes_with(vector: Vector, wanted: u16) -> u32 {
  var found: u32 = 0
  for lane in 0..lanes {
    found |= if vector[lane] == wanted { u32(1) << lane } else { 0 }
  }

  found
}
