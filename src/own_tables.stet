// Gives each shuffle a table for each byte, so that moving a byte takes one lookup.
//
// A byte's cells may land in several words. Its table lays those words over one another, and a
// vector of masks, with a lane for each word, takes them apart again in one instruction.

import ./byte_table { ByteTable, bytes_per_table, table_of }
import ./position { Position }

// This many words fill the widest vector.
const max_words = 8

pub type OwnTables {
  byte_count: u8,
  // These are both indexed by shuffle * byte_count + byte.
  tables: List<ByteTable>,
  masks: List<[u64; max_words]>,
}

// Returns none if the tables would take more than max_bytes, or if two cells of a byte land on the
// same bit of different words.
pub fn OwnTables.new(words: Size, cell_count: Size, images: [u32], max_bytes: Int) -> OwnTables? {
  if words > max_words or cell_count == 0 { return none }

  // A bitboard of several words is moved a whole word at a time.
  byte_count = if words == 1 { cell_count.ceil_div(8) } else { 8 * cell_count.ceil_div(64) }
  table_count = images.size / cell_count * byte_count
  if table_count * (bytes_per_table + 8 * max_words) > max_bytes { return none }
  var own = OwnTables { byte_count: u8(byte_count), tables: [], masks: [] }
  own.tables.reserve_exact(table_count)
  own.masks.reserve_exact(table_count)
  for cells in images.chunks(cell_count) {
    for byte in 0..byte_count {
      var bits = [u64(0); 8], masks = [u64(0); max_words]
      for at, target in cells[min(8 * byte, cell_count)..].first_items(8) {
        bit = u64(1) << (target % 64)
        if bits.has(bit) { return none }
        bits[at] = bit
        masks[target / 64] |= bit
      }

      own.tables.push(table_of(bits))
      own.masks.push(masks)
    }
  }

  own
}

// Moves the cells of every color by one of the shuffles, and drops the spare bits.
pub inline fn OwnTables.apply<colors, words>(
  self,
  shuffle: u32,
  position: Position<colors, words>,
) -> Position<colors, words> {
  first = Int(shuffle) * @byte_count
  tables = @tables[first..first + @byte_count]
  if words == 1 { return apply_to_one_word(tables, position) }
  masks = @masks[first..first + @byte_count]
  if words == 2 {
    return apply_in_lanes<2, colors, words>(tables, masks, position)
  }

  apply_widely(tables, masks, position)
}

// Long rows only get the widest vectors in a function that does little else.
simd fn apply_widely<colors, words>(
  tables: [ByteTable],
  masks: [[u64; max_words]],
  position: Position<colors, words>,
) -> Position<colors, words> {
  require masks.size == tables.size

  apply_in_lanes<max_words, colors, words>(tables, masks, position)
}

inline fn apply_to_one_word<colors, words>(
  tables: [ByteTable],
  position: Position<colors, words>,
) -> Position<colors, words> {
  var moved = Position<colors, words> {}

  // A loop of fixed length unrolls, which is much faster than one over the tables.
  for byte in 0..8 {
    if byte >= tables.size { break }
    for color in 0..colors {
      moved.bits[color][0] |= tables[byte][byte_of(position.bits[color][0], byte)]
    }
  }

  moved
}

inline fn apply_in_lanes<lanes, colors, words>(
  tables: [ByteTable],
  masks: [[u64; max_words]],
  position: Position<colors, words>,
) -> Position<colors, words> {
  require masks.size == tables.size

  var built = [[u64(0); lanes]; colors]
  for word in 0..words {
    if 8 * word + 8 > tables.size { break }
    (word_tables, word_masks) = (tables[8 * word..8 * word + 8], masks[8 * word..8 * word + 8])
    for byte in 0..8 {
      for color in 0..colors {
        var row = [word_tables[byte][byte_of(position.bits[color][word], byte)]; lanes]
        for lane in 0..lanes { row[lane] &= word_masks[byte][lane] }
        for lane in 0..lanes { built[color][lane] |= row[lane] }
      }
    }
  }

  var moved = Position<colors, words> {}
  for color in 0..colors {
    for word in 0..min(words, lanes) { moved.bits[color][word] = built[color][word] }
  }

  moved
}

// A rotation takes one instruction fewer than a shift, which would need a copy.
inline fn byte_of(bits: u64, byte: Size) -> u8 { u8.wrap(bits.rotate_right(8 * byte)) }
