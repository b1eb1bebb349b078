// Gives each shuffle a table for each byte, so that moving a byte takes one lookup.
//
// A byte's cells may land in several words. Its table lays those words over one another, and a
// vector of masks, with a lane for each word, takes them apart again in one instruction.

import ./byte_table { ByteTable, table_of }
import ./position { Position }

// This many words fill the widest vector.
const max_words = 8

pub type OwnTables {
  byte_count: u8,
  // These are both indexed by shuffle * byte_count + byte.
  tables: List<ByteTable>,
  masks: List<[u64; max_words]>,
}

// Returns none if the tables would take more than max_bytes, or if two cells of a byte land on the
// same bit of different words.
pub fn OwnTables.new(words: Size, cell_count: Size, images: [u32], max_bytes: Int) -> OwnTables? {
  if words > max_words or cell_count == 0 { return none }
  byte_count = cell_count.ceil_div(8)
  table_count = images.size / cell_count * byte_count
  if table_count * (2048 + 8 * max_words) > max_bytes { return none }
  var own = OwnTables { byte_count: u8(byte_count), tables: [], masks: [] }
  own.tables.reserve_exact(table_count)
  own.masks.reserve_exact(table_count)
  for cells in images.chunks(cell_count) {
    for targets in cells.chunks(8) {
      var bits = [u64(0); 8], masks = [u64(0); max_words]
      for at, target in targets {
        bit = u64(1) << (target % 64)
        if bits.has(bit) { return none }
        bits[at] = bit
        masks[target / 64] |= bit
      }

      own.tables.push(table_of(bits))
      own.masks.push(masks)
    }
  }

  own
}

// Moves the cells of every color by one of the shuffles, and drops the spare bits.
pub inline fn OwnTables.apply<colors, words>(
  self,
  shuffle: u32,
  position: Position<colors, words>,
) -> Position<colors, words> {
  if words == 1 { return @apply_in_lanes<1, colors, words>(shuffle, position) }
  if words == 2 { return @apply_in_lanes<2, colors, words>(shuffle, position) }
  @apply_in_lanes<max_words, colors, words>(shuffle, position)
}

inline fn OwnTables.apply_in_lanes<lanes, colors, words>(
  self,
  shuffle: u32,
  position: Position<colors, words>,
) -> Position<colors, words> {
  first = Int(shuffle) * @byte_count
  tables = @tables[first..first + @byte_count]
  masks = @masks[first..first + @byte_count]
  var built = [[u64(0); lanes]; colors]
  look_up(tables, masks, position, edit built)
  var moved = Position<colors, words> {}
  for color in 0..colors {
    for word in 0..min(words, lanes) { moved.bits[color][word] = built[color][word] }
  }

  moved
}

// The loops have fixed lengths so that they unroll, and leave early after the last table.
inline fn look_up<lanes, colors, words>(
  tables: [ByteTable],
  masks: [[u64; max_words]],
  position: Position<colors, words>,
  edit built: [[u64; lanes]; colors],
) {
  require masks.size == tables.size

  for word in 0..words {
    for place in 0..8 {
      byte = 8 * word + place
      if byte >= tables.size { return }
      for color in 0..colors {
        bits = tables[byte][u8.wrap(position.bits[color][word].rotate_right(8 * place))]
        for lane in 0..lanes {
          built[color][lane] |= if lanes == 1 { bits } else { bits & masks[byte][lane] }
        }
      }
    }
  }
}
