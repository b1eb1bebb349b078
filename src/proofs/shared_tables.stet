// What a shuffle's steps are, and why taking them in turn moves a bitboard.

part of shared_tables

spec fn listed(patterns: Patterns) -> [[u64; 8]] { patterns.entry_list().map(entry => entry.key) }

spec fn are_numbered(patterns: Patterns) -> Bool {
  every number, entry in patterns.entry_list() { entry.value == number }
}

spec fn are_tables_of(tables: [ByteTable], patterns: [[u64; 8]]) -> Bool {
  tables.size == patterns.size and every at, table in tables { is_table_of(table, patterns[at]) }
}

spec fn Step.start(self) -> Int { 64 * Int(@word) + @from }

// The first `count` steps have read the cells before this one.
spec fn reach(steps: [Step], count: Int) -> Int {
  if 0 < count <= steps.size { byte_end(steps[count - 1].start()) } else { 0 }
}

spec fn bit_in(word: Int, target: Int) -> u64 {
  if target >= 0 and target / 64 == word { u64(1) <<% (target % 64) } else { 0 }
}

spec fn is_pattern(masks: [u64; 8], to: Shift, order: [Int], word: Int, start: Int) -> Bool {
  opaque

  0 <= start < order.size and every at in 0..8 {
    (masks[at] <<% to)
      == if start + at < min(byte_end(start), order.size) {
        bit_in(word, order[start + at])
      } else {
        0
      }
  }
}

spec fn misses_word(order: [Int], word: Int, from: Int, to: Int) -> Bool {
  every cell in max(from, 0)..min(to, order.size) { order[cell] / 64 != word }
}

// The steps read their cells in order, and before `done` they skip none that goes to this word.
spec fn build_word(
  steps: [Step],
  patterns: [[u64; 8]],
  order: [Int],
  word: Int,
  done: Int,
) -> Bool {
  opaque

  misses_word(order, word, reach(steps, steps.size), done) and every at, step in steps {
    step.table < patterns.size
      and is_pattern(patterns[step.table], step.to, order, word, step.start())
      and reach(steps, at) <= step.start() < order.size
      and misses_word(order, word, reach(steps, at), step.start())
      and (order.size > 64 or step.start() == 8 * at)
  }
}

spec fn steps_at(steps: [Step], starts: [Int], at: Int) -> [Step] {
  if 0 <= at < starts.size - 1 and 0 <= starts[at] <= starts[at + 1] <= steps.size {
    steps[starts[at]..starts[at + 1]]
  } else {
    []
  }
}

spec fn divides(starts: [Int], size: Int) -> Bool {
  starts.last() == size and every at in 1..starts.size { 0 <= starts[at - 1] <= starts[at] <= size }
}

spec fn build_orders(
  steps: [Step],
  starts: [Int],
  patterns: [[u64; 8]],
  orders: [List<Int>],
  words: Int,
) -> Bool {
  starts.size == orders.size * words + 1
    and divides(starts, steps.size)
    and every shuffle, order in orders {
      every word in 0..words {
        build_word(
          steps_at(steps, starts, shuffle * words + word),
          patterns,
          order,
          word,
          order.size,
        )
      }
    }
}

spec fn has_added(before: Plan, after: Plan, steps_by_word: [List<Step>]) -> Bool {
  before.steps.is_prefix_of(after.steps)
    and before.starts.is_prefix_of(after.starts)
    and after.starts.size == before.starts.size + steps_by_word.size
    and divides(after.starts, after.steps.size)
    and every word, steps in steps_by_word {
      steps_at(after.steps, after.starts, before.starts.size - 1 + word) == steps
    }
}

proof fn adding_a_step(
  steps: [Step],
  step: Step,
  earlier: [[u64; 8]],
  patterns: [[u64; 8]],
  order: [Int],
  word: Int,
) {
  require build_word(steps, earlier, order, word, step.start()), earlier.is_prefix_of(patterns)
  require is_one_to_one(order, order.size), reach(steps, steps.size) <= step.start() < order.size
  require order[step.start()] / 64 == word, step.table < patterns.size
  require is_pattern(patterns[step.table], step.to, order, word, step.start())
  claim build_word(steps + [step], patterns, order, word, step.start() + 1)

  if order.size <= 64 { prove order[reach(steps, steps.size)] / 64 == word }
}

proof fn adding_an_order(
  before: Plan,
  after: Plan,
  steps_by_word: [List<Step>],
  orders: [List<Int>],
  count: Int,
) {
  spec words = steps_by_word.size
  spec (earlier, patterns) = (listed(before.patterns), listed(after.patterns))

  require 0 <= count < orders.size,
    earlier.is_prefix_of(patterns),
    has_added(before, after, steps_by_word)
  require build_orders(before.steps, before.starts, earlier, orders[..count], words)
  require every word, steps in steps_by_word {
    build_word(steps, patterns, orders[count], word, orders[count].size)
  }

  claim build_orders(after.steps, after.starts, patterns, orders[..count + 1], words)

  prove every shuffle in 0..count {
    every word in 0..words {
      build_word(
        steps_at(after.steps, after.starts, shuffle * words + word),
        patterns,
        orders[shuffle],
        word,
        orders[shuffle].size,
      )
    }
  } by {
    at = shuffle * words + word
    steps = steps_at(before.steps, before.starts, at)
    prove steps_at(after.steps, after.starts, at) == steps
  }
}

proof fn taking_a_step(
  built: u64,
  steps: [Step],
  at: Int,
  tables: [ByteTable],
  patterns: [[u64; 8]],
  bitboard: [u64],
  order: [Int],
  word: Int,
) {
  spec step = steps[at]

  require 0 <= at < steps.size,
    word >= 0,
    order.size <= 64 * bitboard.size,
    is_one_to_one(order, order.size)
  require are_tables_of(tables, patterns), build_word(steps, patterns, order, word, order.size)
  require is_built(built, bitboard, order, word, reach(steps, at))

  claim step.table < tables.size and step.start() < order.size
  claim order.size > 64 or step.start() == 8 * at
  claim is_built(
    built | (tables[step.table][byte_at(bitboard, step.start())] <<% step.to),
    bitboard,
    order,
    word,
    reach(steps, at + 1),
  )

  (masks, value) = (patterns[step.table], byte_at(bitboard, step.start()))
  prove tables[step.table][value] == union_of(masks, value)
  pattern_gives_pieces(masks, step.to, order, word, step.start(), value)

  // Any cells between the last step and this one go to other words.
  passing_over(built, bitboard, order, word, reach(steps, at), step.start())

  // The cells before this step are done, so its piece is the next.
  adding_a_piece(built, union_of(masks, value) <<% step.to, bitboard, order, word, step.start())
}

proof fn all_steps_are_taken(
  built: u64,
  steps: [Step],
  patterns: [[u64; 8]],
  bitboard: [u64],
  order: [Int],
  word: Int,
) {
  require word >= 0, build_word(steps, patterns, order, word, order.size)
  require is_built(built, bitboard, order, word, reach(steps, steps.size))
  claim is_built(built, bitboard, order, word, order.size)
}

proof fn pattern_gives_pieces(
  masks: [u64; 8],
  to: Shift,
  order: [Int],
  word: Int,
  start: Int,
  value: u8,
) {
  require is_pattern(masks, to, order, word, start), is_one_to_one(order, order.size)
  claim is_piece(union_of(masks, value) <<% to, order, word, start, value)

  prove every bit in 0..64 {
    cell = source(order, 64 * word + bit)
    has_bit(union_of(masks, value) <<% to, bit)
      == (cell < byte_end(start) and has_bit(value, cell - start))
  } by {
    pattern_gives_its_bit(masks, to, order, word, start, value, bit)
  }
}

proof fn pattern_gives_its_bit(
  masks: [u64; 8],
  to: Shift,
  order: [Int],
  word: Int,
  start: Int,
  value: u8,
  bit: Int,
) {
  spec cell = source(order, 64 * word + bit)

  require is_pattern(masks, to, order, word, start), is_one_to_one(order, order.size), 0 <= bit < 64

  claim has_bit(union_of(masks, value) <<% to, bit)
    == (cell < byte_end(start) and has_bit(value, cell - start))

  prove every at in 0..8 {
    has_bit(masks[at], bit - to) == (cell == start + at and cell < byte_end(start))
  } by {
    bits_of_shifted(masks[at], to, bit)
  }

  bits_of_shifted(union_of(masks, value), to, bit)
  if bit >= to { bits_of_union(masks, value, bit - to) }
}

proof fn bits_of_shifted(bits: u64, to: Shift, bit: Int) {
  require 0 <= bit < 64
  claim has_bit(bits <<% to, bit) == has_bit(bits, bit - to)
}
