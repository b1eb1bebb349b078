// Compiles rearrangements of cells into byte lookup tables, and applies them to bitboards.
//
// A table turns one byte of a bitboard into the bits that it sets in one word of the result. Many
// symmetries scatter a byte in the same way, so they share tables. The 512 symmetries of an 8 by 8
// torus need 256 tables, and not 4,096, which keeps them in the cache.

import ./position { Position }

type Table = [u64; 256]
type Shift = u8 where it <= 56

// Looks up the byte that starts `shift` bits into a word.
type Step { table: u32, word: u32, shift: Shift }

pub type Shuffles<words> {
  tables: List<Table> = [],
  // Finds a table by what each of a byte's eight bits becomes.
  table_numbers: Map<[u64; 8], u32> = Map(),
  steps: List<Step> = [],
  // Word w of shuffle s is built by the steps from starts[s * words + w] to the next start.
  starts: List<Size> = [0],
}

pub fn Shuffles.new() -> Shuffles<words> { Shuffles {} }

pub fn Shuffles.size_in_bytes(self) -> Int {
  @tables.size * (2048 + 80) + @steps.size * 12 + @starts.size * 8
}

// Adds a shuffle that sends each cell n to cells[n]. Shuffles are numbered from 0 as they're added.
pub fn Shuffles.add(edit self, cells: [Size]) {
  require cells.size <= 64 * words

  var steps_by_word = List.filled(words, List<Step>())
  for byte in 0..8 * words {
    // A spare bit stays where it is.
    var targets = [0; 8]
    for bit in 0..8 {
      targets[bit] = cells.get(8 * byte + bit) else (8 * byte + bit)
    }

    for bit, target in targets {
      word = target / 64
      if targets[..bit].any(earlier => earlier / 64 == word) { continue }
      step = Step {
        table: @table_for(masks_in(word, targets)),
        word: u32(byte / 8),
        shift: u8(byte % 8 * 8),
      }

      steps_by_word[word].push(step)
    }
  }

  for steps in steps_by_word {
    @steps.extend(steps)
    @starts.push(@steps.size)
  }
}

// Returns the bit that each cell has in this word, or 0 if it's in another.
fn masks_in(word: Int, cells: [Int; 8]) -> [u64; 8] {
  var masks = [u64(0); 8]
  for at, cell in cells {
    if cell / 64 == word { masks[at] = u64(1) << (cell % 64) }
  }

  masks
}

fn Shuffles.table_for(edit self, masks: [u64; 8]) -> u32 {
  @table_numbers.get_or_insert_by(masks, () => {
    var table = [u64(0); 256]
    for byte in 1..256 {
      table[byte] = table[byte & (byte - 1)] | masks[byte.trailing_zeros()]
    }

    @tables.push(table)
    u32(@tables.size - 1)
  })
}

// Moves the cells of every color by one of the shuffles.
pub inline fn Shuffles.apply<words, colors>(
  self,
  shuffle: Size,
  position: Position<colors, words>,
) -> Position<colors, words> {
  var moved = Position<colors, words> {}
  if words == 1 {
    // There's exactly one step for each byte, so this unrolls into straight code.
    steps = @steps[8 * shuffle..8 * shuffle + 8]
    for byte in 0..8 {
      table = @tables[steps[byte].table]
      for color in 0..colors {
        moved.bits[color][0] |= table[u8.wrap(position.bits[color][0] >> (8 * byte))]
      }
    }

    return moved
  }

  for word in 0..words {
    at = shuffle * words + word
    var built = [u64(0); colors]
    for step in @steps[@starts[at]..@starts[at + 1]] {
      table = @tables[step.table]
      for color in 0..colors {
        built[color] |= table[u8.wrap(position.bits[color][step.word] >> step.shift)]
      }
    }

    for color in 0..colors { moved.bits[color][word] = built[color] }
  }

  moved
}
