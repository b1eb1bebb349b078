// Lets shuffles share their tables.
//
// A step looks up one byte's worth of cells, and sets bits in one word of the result. Many
// symmetries scatter cells in the same pattern, only further along. So a step starts at the first
// cell that it moves, and shifts what it finds. An 8 by 8 torus then needs only 32 tables.

part proofs/shared_tables

import ./bits { byte_of }
import ./byte_table { ByteTable, bits_of_union, bytes_per_table, is_table_of, table_of, union_of }
import ./orders { Orders }
import ./permutations { is_one_to_one, source }
import ./pieces {
  adding_a_piece, byte_at, byte_end, is_built, is_moved, is_piece, nothing_is_built_yet,
  passing_over,
}
import ./position { Position }

type Shift = u8 where it < 64

// Looks up the byte that starts `from` bits into a word, and moves what it finds up by `to` bits.
type Step { table: u32, word: u32, from: Shift, to: Shift }

// Numbers the tables, each by what a byte's eight bits become.
type Patterns = Map<[u64; 8], u32>

pub type SharedTables<words> {
  tables: List<ByteTable>,
  steps: List<Step>,
  // Word w of shuffle s is built by the steps from starts[s * words + w] to the next start.
  starts: List<Size>,
  // Has what each table was made from.
  patterns: ProofOnly<List<[u64; 8]>>,
  // Says where each shuffle sends each cell.
  pub readonly orders: ProofOnly<List<List<Int>>>,
}
  claim are_tables_of(@tables, @patterns)
  claim every order in @orders {
    order.size <= 64 * words and is_one_to_one(order, order.size)
  }
  claim build_orders(@steps, @starts, @patterns, @orders, words)
  claim if words == 1 and @starts.get(1) == 8 {
    every at, start in @starts { start == 8 * at }
  }

// The steps of the shuffles so far, before they have tables.
type Plan { steps: List<Step> = [], starts: List<Size> = [0], patterns: Patterns = Map() }

// Returns none if the tables would take more than max_bytes.
pub fn SharedTables.new(shuffles: Orders, max_bytes: Int) -> SharedTables<words>? {
  spec orders = shuffles.all()

  require shuffles.size <= 64 * words
  claim if result is some(shared) { shared.orders == orders }

  var plan = Plan {}
  for shuffle in 0..shuffles.count {
    invariant build_orders(plan.steps, plan.starts, listed(plan.patterns), orders[..shuffle], words)
    invariant if words == 1 {
      every at, start in plan.starts { start == at * shuffles.size.ceil_div(8) }
    }

    spec before = plan
    cells = shuffles.get(shuffle)
    steps_by_word = steps_for(cells, words, edit plan.patterns)
    plan.add(steps_by_word)
    proof adding_an_order(before, plan, steps_by_word, orders, shuffle)
    bytes = plan.patterns.size * bytes_per_table + plan.steps.size * 12 + plan.starts.size * 8
    if bytes > max_bytes { return none }
  }

  // The tables come last, so that their list never has to grow.
  Plan { steps, starts, patterns } = take plan
  SharedTables {
    tables: tables_for(patterns),
    steps,
    starts,
    patterns: proof_only(listed(patterns)),
    orders: proof_only(orders),
  }
}

pub fn SharedTables.table_count(self) -> Size { @tables.size }

fn tables_for(patterns: Patterns) -> List<ByteTable> {
  claim are_tables_of(result, listed(patterns))

  patterns.keys().map(masks => table_of(masks))
}

fn Plan.add(edit self, steps_by_word: [List<Step>]) {
  proved require divides(@starts, @steps.size)
  claim has_added(old self, self, steps_by_word)

  for steps in steps_by_word {
    @steps.extend(steps)
    @starts.push(@steps.size)
  }
}

// Returns the steps that build each word of a shuffle's result.
fn steps_for(cells: [u32], words: Size, edit patterns: Patterns) -> List<List<Step>> {
  proved require are_numbered(patterns), is_one_to_one(cells, cells.size)
  claim are_numbered(patterns) and listed(old patterns).is_prefix_of(listed(patterns))
  claim result.size == words
  claim every word, steps in result { build_word(steps, listed(patterns), cells, word, cells.size) }

  var steps_by_word = List.filled(words, List<Step>())

  // For each word of the result, the cells before this one already have their steps.
  var next_cells = List.filled(words, 0)
  for cell, target in cells {
    invariant every word, steps in steps_by_word {
      build_word(steps, listed(patterns), cells, word, cell)
        and next_cells[word] == reach(steps, steps.size)
    }

    word = target / 64
    spec earlier_patterns = listed(patterns)
    if cell >= next_cells[word] {
      end = min(cell + 8, (cell + 1).round_up(64))
      (masks, to) = pattern_in(word, cells[cell..min(end, cells.size)])
      step = Step {
        table: number_of(masks, edit patterns),
        word: u32(cell / 64),
        from: u8(cell % 64),
        to,
      }

      proof adding_a_step(
        steps_by_word[word],
        step,
        earlier_patterns,
        listed(patterns),
        cells,
        word,
      )
      steps_by_word[word].push(step)
      next_cells[word] = end
    }
  }

  steps_by_word
}

fn number_of(masks: [u64; 8], edit patterns: Patterns) -> u32 {
  proved require are_numbered(patterns)
  claim are_numbered(patterns) and listed(old patterns).is_prefix_of(listed(patterns))
  claim listed(patterns).get(result) == masks

  patterns.get_or_insert(masks, u32(patterns.size))
}

// Returns the bit that each cell has in this word, or 0 if it's in another. The bits are shifted
// down as far as they'll go, and it returns how far that is.
fn pattern_in(word: u32, cells: [u32]) -> ([u64; 8], Shift) {
  require cells.size <= 8
  claim every at in 0..8 {
    (result.0[at] <<% result.1) == if at < cells.size { bit_in(word, cells[at]) } else { 0 }
  }

  var masks = [u64(0); 8], lowest: Shift = 63
  for at, cell in cells {
    invariant every other in cells[..at] { other / 64 != word or lowest <= other % 64 }

    if cell / 64 == word { lowest = min(lowest, u8(cell % 64)) }
  }

  for at, cell in cells {
    if cell / 64 == word { masks[at] = (u64(1) << (cell % 64)) >> lowest }
  }

  (masks, lowest)
}

// Moves the cells of every color by one of the shuffles, and drops the spare bits.
pub simd fn SharedTables.apply<words, colors>(
  self,
  shuffle: u32,
  position: Position<colors, words>,
) -> Position<colors, words> {
  spec order = @orders.get(shuffle) else []

  claim every color in 0..colors { is_moved(result.bits[color], position.bits[color], order) }

  var moved = Position<colors, words> {}
  if words == 1 and @starts[1] == 8 {
    // A full word has exactly one step for each byte, so this unrolls into straight code.
    steps = @steps.chunk(shuffle, 8)
    prove steps == steps_at(@steps, @starts, shuffle)
    prove build_word(steps, @patterns, order, 0, order.size)
    for color in 0..colors {
      invariant every other in 0..color { is_moved(moved.bits[other], position.bits[other], order) }

      var built: u64 = 0
      for byte in 0..8 {
        invariant is_built(built, position.bits[color], order, 0, reach(steps, byte))

        value = byte_of(position.bits[color][0], byte)
        proof taking_a_step(built, steps, byte, @tables, @patterns, position.bits[color], order, 0)
        built |= @tables[steps[byte].table][value] <<% steps[byte].to
      }

      proof all_steps_are_taken(built, steps, @patterns, position.bits[color], order, 0)
      moved.bits[color][0] = built
    }

    return moved
  }

  for word in 0..words {
    invariant every color in 0..colors {
      every done in 0..word {
        is_built(moved.bits[color][done], position.bits[color], order, done, order.size)
      }
    }

    built = @moved_word(shuffle, word, position)
    for color in 0..colors { moved.bits[color][word] = built[color] }
  }

  moved
}

// Returns one word of the result, for each color.
inline fn SharedTables.moved_word<words, colors>(
  self,
  shuffle: u32,
  word: Size,
  position: Position<colors, words>,
) -> [u64; colors] {
  proved require word < words
  claim shuffle < @orders.size
  claim every color in 0..colors {
    is_built(result[color], position.bits[color], @orders[shuffle], word, @orders[shuffle].size)
  }

  at = Int(shuffle) * words + word
  prove if shuffle < @orders.size {
    at + 1 < @starts.size and @starts[at] <= @starts[at + 1] <= @steps.size
  }

  steps = @steps[@starts[at]..@starts[at + 1]]
  spec order = @orders[shuffle]
  prove steps == steps_at(@steps, @starts, at)
  prove build_word(steps, @patterns, order, word, order.size)
  var built = [u64(0); colors]
  for taken, step in steps {
    invariant every color in 0..colors {
      is_built(built[color], position.bits[color], order, word, reach(steps, taken))
    }

    prove step.table < @tables.size
    table = @tables[step.table]
    from_word = if words == 1 { 0 } else { step.word }
    for color in 0..colors {
      invariant every other in 0..colors {
        is_built(
          built[other],
          position.bits[other],
          order,
          word,
          reach(steps, if other < color { taken + 1 } else { taken }),
        )
      }

      proof taking_a_step(
        built[color],
        steps,
        taken,
        @tables,
        @patterns,
        position.bits[color],
        order,
        word,
      )
      built[color] |= table[u8.wrap(position.bits[color][from_word] >> step.from)] <<% step.to
    }
  }

  prove every color in 0..colors {
    is_built(built[color], position.bits[color], order, word, order.size)
  } by {
    all_steps_are_taken(built[color], steps, @patterns, position.bits[color], order, word)
  }

  built
}
