// Writes each of a board's shuffles as a turn followed by a base, so that only the bases need
// tables.
//
// A turn moves every cell the same number of places along, and the last cells come round to the
// start. On a 19 by 19 torus that slides the rows down, and 152 bases then stand for all 2,888
// shuffles. Most boards can't be turned, and there each shuffle is its own base.

import ./rules { Rules, Symmetry }
import ./search { Group }

// A shuffle moves each cell `turn` places along, and then to wherever the base sends that cell.
pub data Factors { base: u32, turn: u32 }

pub data Factored {
  cell_count: Size,
  // Every turn is a multiple of this. It's cell_count if the board isn't turned.
  stride: Size,
  base_count: Size,
  // Base b sends cell n to base_images[b * cell_count + n].
  base_images: List<u32>,
  // These have an item for each shuffle.
  factors: List<Factors>,
  inverses: List<u32>,
}

// Turns the board by the shortest stride that its rules allow and the caller finds useful.
pub fn Factored.new(rules: Rules, group: Group, is_useful: fn(Size) -> Bool) -> Factored {
  cell_count = rules.board.cell_count
  stride = shortest_stride(rules, is_useful)
  turn_count = if stride == cell_count { 1 } else { cell_count / stride }

  // A shuffle is known by where it sends a few cells.
  landmarks = landmarks_of(group, cell_count)
  var numbers = Map<List<u32>, u32>()
  for shuffle in 0..group.size {
    numbers[landmarks.map(cell => group.image(shuffle, cell))] = u32(shuffle)
  }

  var factored = Factored {
    cell_count,
    stride,
    base_count: 0,
    base_images: [],
    factors: List.filled(group.size, Factors { base: 0, turn: 0 }),
    inverses: List.filled(group.size, 0),
  }

  factored.base_images.reserve_exact(group.size / turn_count * cell_count)
  var is_done = List.filled(group.size, false)
  for first in 0..group.size {
    if is_done[first] { continue }
    images = group.symmetry(first).cells
    origins = inverted(images)
    for turns in 0..turn_count {
      turn = turns * stride
      forward = landmarks.map(cell => u32(images[(cell + turn) % cell_count]))
      backward = landmarks.map(cell => u32((origins[cell] + cell_count - turn) % cell_count))
      shuffle = numbers.get(forward) else panic("a product of symmetries is a symmetry")
      factored.inverses[shuffle] = numbers.get(backward) else panic("so is a symmetry's inverse")
      factored.factors[shuffle] = Factors { base: u32(factored.base_count), turn: u32(turn) }
      is_done[shuffle] = true
    }

    for image in images { factored.base_images.push(u32(image)) }
    factored.base_count += 1
  }

  factored
}

fn shortest_stride(rules: Rules, is_useful: fn(Size) -> Bool) -> Size {
  cell_count = rules.board.cell_count
  for stride in 1..cell_count {
    if cell_count % stride != 0 or not is_useful(stride) { continue }
    turn = Symmetry {
      cells: List.filled_by(cell_count, cell => (cell + stride) % cell_count),
      colors: List.filled_by(rules.teams.size, color => color),
    }

    if rules.allows(turn) { return stride }
  }

  cell_count
}

// Returns cells that only shuffle 0 leaves all in place, so no two shuffles agree on them all.
fn landmarks_of(group: Group, cell_count: Size) -> List<Size> {
  var landmarks = List<Size>(), lookalikes = List.filled_by(group.size - 1, number => number + 1)
  for cell in 0..cell_count {
    before = lookalikes.size
    lookalikes.retain(shuffle => group.image(shuffle, cell) == cell)
    if lookalikes.size < before { landmarks.push(cell) }
  }

  landmarks
}

fn inverted(images: [Size]) -> List<Size> {
  var origins = List.filled(images.size, Size(0))
  for origin, image in images { origins[image] = origin }
  origins
}

// Returns where a shuffle sends a cell.
pub inline fn Factored.image(self, shuffle: u32, cell: Int) -> Size {
  require 0 <= cell < @cell_count

  factors = @factors[shuffle]
  ahead = cell + factors.turn
  turned = if ahead < @cell_count { ahead } else { ahead - @cell_count }
  @base_images[Int(factors.base) * @cell_count + turned]
}
