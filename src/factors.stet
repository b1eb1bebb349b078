// Writes each of a board's shuffles as a slide followed by a base, so that only the bases need
// tables.
//
// A slide moves every cell the same number of places along, and the last cells come round to the
// start. On a 19 by 19 torus that moves the rows down, and 152 bases then stand for all 2,888
// shuffles. Most boards can't slide, and there each shuffle is its own base.

part proofs/factors

import ./allowed { Renaming, doing_nothing_is_allowed, is_allowed, product_is_allowed }
import ./board { Board }
import ./orders { Orders }
import ./permutations { composed, inverse_is_unique, rotation, undoes, unmoved }
import ./rules { Rules, Symmetry }
import ./search { Group }

// A shuffle moves each cell `slide` places along, and then to wherever the base sends that cell.
pub data Factors { base: u32, slide: u32 }

pub data Factored {
  cell_count: Size,
  color_count: Size,
  // Every slide is a multiple of this. It's cell_count if the board doesn't slide.
  stride: Size,
  // These have an order for each base. A slide changes no color.
  base_cells: Orders,
  base_colors: Orders,
  // These have an item for each shuffle.
  factors: List<Factors>,
  inverses: List<u32>,
}

// Says what a shuffle does to the cells and the colors.
pub spec fn Factored.renaming(self, shuffle: Int) -> Renaming {
  factors = @factors.get(shuffle) else Factors { base: 0, slide: 0 }
  base = @base(factors.base)
  Renaming {
    cells: composed(rotation(@cell_count, factors.slide), base.cells),
    colors: base.colors,
  }
}

pub spec fn Factored.base(self, base: Int) -> Renaming {
  Renaming {
    cells: @base_cells.all().get(base) else [],
    colors: @base_colors.all().get(base) else [],
  }
}

pub spec fn Factored.is_allowed_on(self, board: Board) -> Bool {
  every shuffle in 0..@factors.size { is_allowed(board, @color_count, @renaming(shuffle)) }
}

pub spec fn Factored.is_in_range(self) -> Bool {
  @stride <= @cell_count and @has_whole_bases() and every factors in @factors {
    factors.base < @base_cells.count and factors.slide < max(@cell_count, 1)
  }
}

spec fn Factored.has_whole_bases(self) -> Bool {
  @base_cells.size == @cell_count
    and @base_colors.size == @color_count
    and @base_colors.count == @base_cells.count
}

// Shuffle 0 changes nothing, and each has its inverse. If the board doesn't slide, each shuffle has
// its base's number.
pub spec fn Factored.is_well_numbered(self) -> Bool {
  @factors.size > 0
    and @inverses.size == @factors.size
    and @renaming(0) == Renaming { cells: unmoved(@cell_count), colors: unmoved(@color_count) }
    and (every shuffle, inverse in @inverses { @is_undone_by(shuffle, inverse) })
    and every shuffle, factors in @factors {
      @stride != @cell_count or factors.base == shuffle and factors.slide == 0
    }
}

spec fn Factored.is_undone_by(self, shuffle: Int, inverse: Int) -> Bool {
  inverse < @factors.size and undoes(@renaming(inverse).cells, @renaming(shuffle).cells)
}

// Slides the board by the shortest stride that its rules allow and the caller finds useful. The
// caller is given a stride, and the number of slides that it makes.
pub fn Factored.new(group: Group, is_useful: fn(Size, Size) -> Bool) -> Factored {
  claim result.cell_count == group.rules.board.cell_count
    and result.color_count == group.rules.teams.size
  claim result.factors.size == group.size
  claim result.is_allowed_on(group.rules.board)
  claim result.is_in_range() and result.is_well_numbered()

  rules = group.rules
  cell_count = rules.board.cell_count
  stride = shortest_stride(rules, is_useful)
  slide_count = if stride == cell_count { 1 } else { cell_count / stride }

  // A shuffle is known by where it sends a few cells.
  landmarks = landmarks_of(group, cell_count)
  var numbers = Map<List<u32>, u32>()
  for shuffle in 0..group.size {
    numbers[landmarks.map(cell => group.image(shuffle, cell))] = u32(shuffle)
  }

  var factored = Factored {
    cell_count,
    color_count: rules.teams.size,
    stride,
    base_cells: Orders.new(cell_count, group.size / slide_count),
    base_colors: Orders.new(rules.teams.size),
    factors: List.filled(group.size, Factors { base: 0, slide: 0 }),
    inverses: List.filled(group.size, 0),
  }

  var is_done = List.filled(group.size, false)
  for first in 0..group.size {
    // Each base has passed the check in Group.symmetry.
    invariant factored.has_allowed_bases(rules.board)
    invariant factored.has_allowed_slides(rules.board)
    invariant factored.base_cells.count > 0 or first == 0 and not is_done.has(true)

    if is_done[first] { continue }
    symmetry = group.symmetry(first)
    base = u32(factored.base_cells.count)
    factored.add_base(symmetry)
    images = symmetry.cells
    origins = inverted(images)
    for steps in 0..slide_count {
      slide = steps * stride
      proof slides_are_allowed(rules.board, rules.teams.size, stride, steps)
      forward = landmarks.map(cell => images[(cell + slide) % cell_count])
      backward = landmarks.map(cell => u32((origins[cell] + cell_count - slide) % cell_count))
      shuffle = numbers.get(forward) else panic("a product of symmetries is a symmetry")
      factored.inverses[shuffle] = numbers.get(backward) else panic("so is a symmetry's inverse")
      factored.factors[shuffle] = Factors { base, slide: u32(slide) }
      is_done[shuffle] = true
    }
  }

  // The search and the landmarks aren't proved, so the numbers that they led to are checked.
  if not factored.check_numbers() { panic("the shuffles are well numbered") }
  prove every shuffle in 0..factored.factors.size {
    is_allowed(rules.board, factored.color_count, factored.renaming(shuffle))
  } by {
    shuffle_is_allowed(factored, rules.board, shuffle)
  }

  factored
}

fn Factored.add_base(edit self, symmetry: Symmetry) {
  proved require @has_whole_bases()
  claim @has_whole_bases() and @base_cells.count == old @base_cells.count + 1
  claim @base(old @base_cells.count) == symmetry.renaming()
  claim every base in 0..old @base_cells.count { @base(base) == (old self).base(base) }

  @base_cells.add(symmetry.cells)
  @base_colors.add(symmetry.colors)
}

fn Factored.check_numbers(self) -> Bool {
  proved require @is_in_range()
  claim if result { @is_well_numbered() }

  @inverses.size == @factors.size
    and @changes_nothing(0)
    and @has_right_inverses()
    and every shuffle, factors in @factors {
      @stride != @cell_count or factors.base == shuffle and factors.slide == 0
    }
}

fn Factored.changes_nothing(self, shuffle: u32) -> Bool {
  proved require @is_in_range()
  claim shuffle < @factors.size
  claim if result {
    @renaming(shuffle) == Renaming { cells: unmoved(@cell_count), colors: unmoved(@color_count) }
  }

  (every color, image in @colors(shuffle) { image == color })
    and every cell in 0..@cell_count { @image(shuffle, cell) == cell }
}

fn Factored.has_right_inverses(self) -> Bool {
  proved require @is_in_range(), @inverses.size == @factors.size
  claim if result {
    every shuffle, inverse in @inverses { @is_undone_by(shuffle, inverse) }
  }

  for shuffle, inverse in @inverses {
    // Two shuffles that are each other's inverses only have to be compared once.
    if inverse < shuffle and @inverses[inverse] == shuffle {
      proof inverse_is_unique(@renaming(shuffle).cells, @renaming(inverse).cells)
    } else if not @is_inverse(inverse, u32(shuffle)) {
      return false
    }
  }

  true
}

fn Factored.is_inverse(self, inverse: u32, shuffle: u32) -> Bool {
  proved require @is_in_range()
  claim if result { @is_undone_by(shuffle, inverse) }

  (there, back) = (@factors[shuffle], @factors.get(inverse) else return false)
  (forward, backward) = (@base_cells.get(there.base), @base_cells.get(back.base))
  count = forward.size
  every cell in 0..count {
    backward[slid_cell(forward[slid_cell(cell, there.slide, count)], back.slide, count)] == cell
  }
}

inline fn slid_cell(cell: Size, slide: u32, cell_count: Size) -> Int {
  ahead = cell + slide
  if ahead < cell_count { ahead } else { ahead - cell_count }
}

fn shortest_stride(rules: Rules, is_useful: fn(Size, Size) -> Bool) -> Size {
  claim result == rules.board.cell_count or 0 < result < rules.board.cell_count
  claim result == rules.board.cell_count or can_slide(rules.board, rules.teams.size, result)

  cell_count = rules.board.cell_count
  for stride in 1..cell_count {
    if cell_count % stride != 0 or not is_useful(stride, cell_count / stride) { continue }
    slide = Symmetry {
      cells: List.filled_by(cell_count, cell => u32((cell + stride) % cell_count)),
      colors: List.filled_by(rules.teams.size, color => u32(color)),
    }

    prove slide.renaming().cells == rotation(cell_count, stride)
    if rules.allows(slide) { return stride }
  }

  cell_count
}

// Returns cells that only shuffle 0 leaves all in place, so no two shuffles agree on them all.
fn landmarks_of(group: Group, cell_count: Size) -> List<Size> {
  var landmarks = List<Size>(), lookalikes = List.filled_by(group.size - 1, number => number + 1)
  for cell in 0..cell_count {
    before = lookalikes.size
    lookalikes.retain(shuffle => group.image(shuffle, cell) == cell)
    if lookalikes.size < before { landmarks.push(cell) }
  }

  landmarks
}

fn inverted(images: [u32]) -> List<Size> {
  var origins = List.filled(images.size, Size(0))
  for origin, image in images { origins[image] = origin }
  origins
}

// Returns where a shuffle sends a cell.
pub inline fn Factored.image(self, shuffle: u32, cell: Int) -> Size {
  require 0 <= cell < @cell_count
  claim if @is_in_range() { result == @renaming(shuffle).cells[cell] }

  factors = @factors[shuffle]
  @base_cells.image(factors.base, slid_cell(cell, factors.slide, @cell_count))
}

// Returns what a shuffle turns each color into.
pub fn Factored.colors(self, shuffle: u32) -> [u32] {
  claim result.size == @base_colors.size and shuffle < @factors.size
  claim result == @renaming(shuffle).colors

  @base_colors.get(@factors[shuffle].base)
}
