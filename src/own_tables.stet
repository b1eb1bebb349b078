// Gives each shuffle a table for each byte, so that moving a byte takes one lookup.
//
// A byte's cells may land in several words. Its table lays those words over one another, and a
// vector of masks, with a lane for each word, takes them apart again in one instruction.

part proofs/own_tables

import ./bits { byte_of }
import ./byte_table { ByteTable, bits_of_union, bytes_per_table, is_table_of, table_of, union_of }
import ./orders { Orders }
import ./permutations { is_one_to_one, source }
import ./pieces {
  adding_a_piece, byte_at, byte_end, is_built, is_moved, is_piece, nothing_is_built_yet,
  passing_over,
}
import ./position { Position }

// This many words fill the widest vector.
const max_words = 8

pub type OwnTables<words> {
  byte_count: u8,
  // These are both indexed by shuffle * byte_count + byte.
  tables: List<ByteTable>,
  masks: List<[u64; max_words]>,
  // Says where each shuffle sends each cell.
  pub readonly orders: ProofOnly<List<List<Int>>>,
}
  claim @tables.size == @orders.size * @byte_count and @masks.size == @tables.size
  claim words <= max_words and 0 < @byte_count <= 8 * words and (words == 1 or @byte_count % 8 == 0)
  claim every order in @orders { order.size <= 8 * @byte_count }
  claim are_for_orders(@tables, @masks, @byte_count, @orders)

// Returns none if the tables would take more than max_bytes, or if two cells of a byte land on the
// same bit of different words.
pub fn OwnTables.new(shuffles: Orders, max_bytes: Int) -> OwnTables<words>? {
  spec orders = shuffles.all()

  require shuffles.size <= 64 * words
  claim if result is some(own) { own.orders == orders }

  (count, cell_count) = (shuffles.count, shuffles.size)
  if words > max_words or cell_count == 0 { return none }

  // A bitboard of several words is moved a whole word at a time.
  byte_count = if words == 1 { cell_count.ceil_div(8) } else { 8 * cell_count.ceil_div(64) }
  table_count = count * byte_count
  if table_count > max_bytes / (bytes_per_table + 8 * max_words) { return none }
  var tables = List<ByteTable>(), masks = List<[u64; max_words]>()
  tables.reserve_exact(table_count)
  masks.reserve_exact(table_count)
  for shuffle in 0..count {
    invariant tables.size == shuffle * byte_count and masks.size == tables.size
    invariant are_for_orders(tables, masks, byte_count, orders[..shuffle])

    cells = shuffles.get(shuffle)
    spec (earlier_tables, earlier_masks) = (tables, masks)
    for byte in 0..byte_count {
      invariant tables.size == earlier_tables.size + byte and masks.size == tables.size
      invariant earlier_tables.is_prefix_of(tables) and earlier_masks.is_prefix_of(masks)
      invariant are_for_order(tables, masks, earlier_tables.size, byte, orders[shuffle])

      targets = cells[min(8 * byte, cell_count)..min(8 * byte + 8, cell_count)]
      (bits, word_masks) = try laid_over(targets)
      table = table_of(bits)
      proof table_moves_its_byte(table, bits, word_masks, targets, orders[shuffle], byte)
      tables.push(table)
      masks.push(word_masks)
    }

    proof adding_an_order(earlier_tables, earlier_masks, tables, masks, byte_count, orders, shuffle)
  }

  OwnTables { byte_count: u8(byte_count), tables, masks, orders: proof_only(orders) }
}

// Returns the bit that each target has in its word, and the targets that each word has. Returns
// none if two have the same bit.
fn laid_over(targets: [u32]) -> ([u64; 8], [u64; max_words])? {
  require targets.size <= 8
  claim if result is some((bits, masks)) { is_laid_over(bits, masks, targets) }

  var bits = [u64(0); 8], masks = [u64(0); max_words]
  for at, target in targets {
    invariant is_laid_over(bits, masks, targets[..at])

    bit = u64(1) << (target % 64)
    if bits.has(bit) { return none }
    bits[at] = bit
    masks[target / 64] |= bit
  }

  (bits, masks)
}

// Moves the cells of every color by one of the shuffles, and drops the spare bits.
pub inline fn OwnTables.apply<words, colors>(
  self,
  shuffle: u32,
  position: Position<colors, words>,
) -> Position<colors, words> {
  claim shuffle < @orders.size
  claim every color in 0..colors {
    is_moved(result.bits[color], position.bits[color], @orders[shuffle])
  }

  first = Int(shuffle) * @byte_count
  prove if shuffle < @orders.size { first + @byte_count <= @tables.size }
  tables = @tables[first..first + @byte_count]
  order: ProofOnly<List<Int>> = proof_only(@orders[shuffle])
  if words == 1 { return apply_to_one_word(tables, position, order) }
  masks = @masks[first..first + @byte_count]
  if words == 2 {
    return apply_in_lanes<2, colors, words>(tables, masks, position, order)
  }

  apply_widely(tables, masks, position, order)
}

// Long rows only get the widest vectors in a function that does little else.
simd fn apply_widely<colors, words>(
  tables: [ByteTable],
  masks: [[u64; max_words]],
  position: Position<colors, words>,
  order: ProofOnly<List<Int>>,
) -> Position<colors, words> {
  require masks.size == tables.size
  proved require words <= max_words, move_whole_words(tables, masks, order, words)
  claim every color in 0..colors { is_moved(result.bits[color], position.bits[color], order) }

  apply_in_lanes<max_words, colors, words>(tables, masks, position, order)
}

inline fn apply_to_one_word<colors, words>(
  tables: [ByteTable],
  position: Position<colors, words>,
  order: ProofOnly<List<Int>>,
) -> Position<colors, words> {
  proved require words == 1, order.size <= 8 * tables.size <= 64
  proved require every byte, table in tables { moves_byte_in_one_word(table, order, byte) }
  claim every color in 0..colors { is_moved(result.bits[color], position.bits[color], order) }

  var moved = Position<colors, words> {}
  spec var done = 0

  // A loop of fixed length unrolls, which is much faster than one over the tables.
  for byte in 0..8 {
    invariant done == 8 * byte and byte <= tables.size
    invariant every color in 0..colors {
      is_built(moved.bits[color][0], position.bits[color], order, 0, done)
    }

    if byte >= tables.size { break }
    for color in 0..colors {
      piece = tables[byte][byte_of(position.bits[color][0], byte)]
      proof adding_a_piece(moved.bits[color][0], piece, position.bits[color], order, 0, done)
      moved.bits[color][0] |= piece
    }

    spec done += 8
  }

  moved
}

inline fn apply_in_lanes<lanes, colors, words>(
  tables: [ByteTable],
  masks: [[u64; max_words]],
  position: Position<colors, words>,
  order: ProofOnly<List<Int>>,
) -> Position<colors, words> {
  require masks.size == tables.size
  proved require words <= lanes <= max_words, move_whole_words(tables, masks, order, words)
  claim every color in 0..colors { is_moved(result.bits[color], position.bits[color], order) }

  // The invariants say why this works: each color always has the cells before `done`, and no
  // others.
  var built = [[u64(0); lanes]; colors]
  spec var done = 0
  for word in 0..words {
    // Each color's result has the cells of the words before this one.
    invariant done == 64 * word
    invariant every color in 0..colors {
      are_built(built[color], position.bits[color], order, done)
    }

    if 8 * word + 8 > tables.size { break }
    (word_tables, word_masks) = (tables[8 * word..8 * word + 8], masks[8 * word..8 * word + 8])
    for byte in 0..8 {
      // It has those of this word's earlier bytes too.
      invariant done == 64 * word + 8 * byte
      invariant every color in 0..colors {
        are_built(built[color], position.bits[color], order, done)
      }

      for color in 0..colors {
        // The colors before this one are a byte ahead.
        invariant every other in 0..colors {
          are_built(
            built[other],
            position.bits[other],
            order,
            if other < color { done + 8 } else { done },
          )
        }

        spec before = built[color]
        var row = [word_tables[byte][byte_of(position.bits[color][word], byte)]; lanes]
        for lane in 0..lanes { row[lane] &= word_masks[byte][lane] }
        for lane in 0..lanes { built[color][lane] |= row[lane] }
        proof adding_a_byte(
          before,
          built[color],
          word_tables[byte],
          word_masks[byte],
          position.bits[color],
          order,
          8 * word + byte,
        )
      }

      spec done += 8
    }
  }

  var moved = Position<colors, words> {}
  for color in 0..colors {
    // The colors before this one are finished.
    invariant every other in 0..color { is_moved(moved.bits[other], position.bits[other], order) }

    for word in 0..min(words, lanes) { moved.bits[color][word] = built[color][word] }
    proof all_bytes_are_added(built[color], moved.bits[color], position.bits[color], order, done)
  }

  moved
}
