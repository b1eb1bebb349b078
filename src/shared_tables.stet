// Lets shuffles share their tables.
//
// A step looks up one byte's worth of cells, and sets bits in one word of the result. Many
// symmetries scatter cells in the same pattern, only further along. So a step starts at the first
// cell that it moves, and shifts what it finds. An 8 by 8 torus then needs only 32 tables.

import ./byte_table { ByteTable, bytes_per_table, table_of }
import ./position { Position }

type Shift = u8 where it < 64

// Looks up the byte that starts `from` bits into a word, and moves what it finds up by `to` bits.
type Step { table: u32, word: u32, from: Shift, to: Shift }

// Numbers the tables, each by what a byte's eight bits become.
type Patterns = Map<[u64; 8], u32>

pub type SharedTables<words> {
  tables: List<ByteTable> = [],
  steps: List<Step> = [],
  // Word w of shuffle s is built by the steps from starts[s * words + w] to the next start.
  starts: List<Size> = [0],
}

// Shuffle s sends each cell n to images[s * cell_count + n]. Returns none if the tables would take
// more than max_bytes.
pub fn SharedTables.new(
  count: Size,
  cell_count: Size,
  images: [u32],
  max_bytes: Int,
) -> SharedTables<words>? {
  require cell_count <= 64 * words

  var made = SharedTables<words> {}, patterns = Patterns()
  for shuffle in 0..count {
    made.add_steps(images.chunk(shuffle, cell_count), edit patterns)
    bytes = patterns.size * bytes_per_table + made.steps.size * 12 + made.starts.size * 8
    if bytes > max_bytes { return none }
  }

  // The tables come last, so that their list never has to grow.
  made.tables.reserve_exact(patterns.size)
  for masks, _ in patterns { made.tables.push(table_of(masks)) }
  made
}

pub fn SharedTables.table_count(self) -> Size { @tables.size }

fn SharedTables.add_steps(edit self, cells: [u32], edit patterns: Patterns) {
  require cells.size <= 64 * words

  var steps_by_word = List.filled(words, List<Step>())

  // For each word of the result, the cells before this one already have their steps.
  var next_cells = List.filled(words, 0)
  for cell, target in cells {
    word = target / 64
    if cell < next_cells[word] { continue }
    end = min(min(cell + 8, (cell + 1).round_up(64)), cells.size)
    (masks, to) = pattern_in(word, cells[cell..end])
    table = patterns.get_or_insert(masks, u32(patterns.size))
    step = Step { table, word: u32(cell / 64), from: u8(cell % 64), to }
    steps_by_word[word].push(step)
    next_cells[word] = end
  }

  for steps in steps_by_word {
    @steps.extend(steps)
    @starts.push(@steps.size)
  }
}

// Returns the bit that each cell has in this word, or 0 if it's in another. The bits are shifted
// down as far as they'll go, and it returns how far that is.
fn pattern_in(word: u32, cells: [u32]) -> ([u64; 8], Shift) {
  var masks = [u64(0); 8], lowest: Shift = 63
  for at, cell in cells {
    if cell / 64 != word { continue }
    masks[at] = u64(1) << (cell % 64)
    lowest = min(lowest, u8(cell % 64))
  }

  for edit mask in masks { mask >>= lowest }
  (masks, lowest)
}

// Moves the cells of every color by one of the shuffles, and drops the spare bits.
pub simd fn SharedTables.apply<words, colors>(
  self,
  shuffle: u32,
  position: Position<colors, words>,
) -> Position<colors, words> {
  var moved = Position<colors, words> {}
  if words == 1 and @starts[1] == 8 {
    // A full word has exactly one step for each byte, so this unrolls into straight code.
    steps = @steps.chunk(shuffle, 8)
    for color in 0..colors {
      var built: u64 = 0
      for byte in 0..8 {
        value = u8.wrap(position.bits[color][0].rotate_right(8 * byte))
        built |= @tables[steps[byte].table][value] <<% steps[byte].to
      }

      moved.bits[color][0] = built
    }

    return moved
  }

  for word in 0..words {
    at = Int(shuffle) * words + word
    var built = [u64(0); colors]
    for step in @steps[@starts[at]..@starts[at + 1]] {
      table = @tables[step.table]
      source = if words == 1 { 0 } else { step.word }
      for color in 0..colors {
        built[color] |= table[u8.wrap(position.bits[color][source] >> step.from)] <<% step.to
      }
    }

    for color in 0..colors { moved.bits[color][word] = built[color] }
  }

  moved
}
