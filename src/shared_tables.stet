// Lets shuffles share their tables.
//
// A step looks up one byte, and sets bits in one word of the result. Many symmetries scatter a byte
// in the same pattern, only further along, so the step shifts what it finds. The 512 symmetries of
// an 8 by 8 torus then need 32 tables, and not 4,096.

import ./byte_table { ByteTable, bytes_per_table, table_of }
import ./position { Position }

type Shift = u8 where it < 64

// Looks up the byte that starts `from` bits into a word, and moves what it finds up by `to` bits.
type Step { table: u32, word: u32, from: Shift, to: Shift }

pub type SharedTables<words> {
  tables: List<ByteTable> = [],
  // Finds a table by what each of a byte's eight bits becomes.
  table_numbers: Map<[u64; 8], u32> = Map(),
  steps: List<Step> = [],
  // Word w of shuffle s is built by the steps from starts[s * words + w] to the next start.
  starts: List<Size> = [0],
}

pub fn SharedTables.new() -> SharedTables<words> { SharedTables {} }

pub fn SharedTables.size_in_bytes(self) -> Int {
  @tables.size * (bytes_per_table + 80) + @steps.size * 12 + @starts.size * 8
}

// Adds a shuffle that sends each cell n to cells[n]. Shuffles are numbered from 0 as they're added.
pub fn SharedTables.add(edit self, cells: [u32]) {
  require cells.size <= 64 * words

  var steps_by_word = List.filled(words, List<Step>())
  for byte in 0..cells.size.ceil_div(8) {
    targets = cells[8 * byte..].first_items(8)
    for bit, target in targets {
      word = target / 64
      if targets[..bit].any(earlier => earlier / 64 == word) { continue }
      (masks, to) = pattern_in(word, targets)
      step = Step { table: @table_for(masks), word: u32(byte / 8), from: u8(byte % 8 * 8), to }
      steps_by_word[word].push(step)
    }
  }

  for steps in steps_by_word {
    @steps.extend(steps)
    @starts.push(@steps.size)
  }
}

// Returns the bit that each cell has in this word, or 0 if it's in another. The bits are shifted
// down as far as they'll go, and it returns how far that is.
fn pattern_in(word: u32, cells: [u32]) -> ([u64; 8], Shift) {
  var masks = [u64(0); 8], lowest: Shift = 63
  for at, cell in cells {
    if cell / 64 != word { continue }
    masks[at] = u64(1) << (cell % 64)
    lowest = min(lowest, u8(cell % 64))
  }

  for edit mask in masks { mask >>= lowest }
  (masks, lowest)
}

fn SharedTables.table_for(edit self, masks: [u64; 8]) -> u32 {
  @table_numbers.get_or_insert_by(masks, () => {
    @tables.push(table_of(masks))
    u32(@tables.size - 1)
  })
}

// Moves the cells of every color by one of the shuffles, and drops the spare bits.
pub simd fn SharedTables.apply<words, colors>(
  self,
  shuffle: u32,
  position: Position<colors, words>,
) -> Position<colors, words> {
  var moved = Position<colors, words> {}
  for word in 0..words {
    at = Int(shuffle) * words + word
    var built = [u64(0); colors]
    for step in @steps[@starts[at]..@starts[at + 1]] {
      table = @tables[step.table]
      source = if words == 1 { 0 } else { step.word }
      for color in 0..colors {
        built[color] |= table[u8.wrap(position.bits[color][source] >> step.from)] <<% step.to
      }
    }

    for color in 0..colors { moved.bits[color][word] = built[color] }
  }

  moved
}
