// A plain version, written from the spec's words. It tries every permutation of the cells with
// every permutation of the colors, and calls none of the package's code.

import splitmix
import symmetry { Board, Link, Move, Position, Special }

pub data Renaming { cells: List<Size>, colors: List<Size> }

pub fn all_symmetries(board: Board, color_count: Size) -> List<Renaming> {
  color_orders = permutations(color_count).filter(colors => may_recolor(board, colors))
  links = plain_links(board)
  var found = List<Renaming>()
  for cells in permutations(board.cell_count) {
    if not links.all(link => link.owner is not none or links.has(moved_link(link, cells))) {
      continue
    }

    for colors in color_orders {
      renaming = Renaming { cells, colors }
      if links.all(link => links.has(renaming.of_link(link)))
          and board.specials.all(
            special => board.specials.has(moved_special(special, cells, colors))
          ) {
        found.push(renaming)
      }
    }
  }

  found
}

// Judges one renaming, on a board of any size.
pub fn allows(board: Board, renaming: Renaming) -> Bool {
  Renaming { cells, colors } = renaming
  links = plain_links(board)
  Set.of(links.map(link => renaming.of_link(link))) == links
    and Set.of(board.specials.map(it => moved_special(it, cells, colors))) == Set.of(board.specials)
    and may_recolor(board, colors)
}

fn may_recolor(board: Board, colors: [Size]) -> Bool {
  board.sides.all(side => board.sides.has(side.map(color => Int(colors[color]))))
    and every color, image in colors {
      board.sides.any(side => side.has(color)) or can_become(board, color).has(image)
    }
}

// Has each arrow as half of a two-way link, and again as a one-way link if it's an unopposed one.
// So boards that say the same thing in different ways get the same set.
fn plain_links(board: Board) -> Set<Link> {
  described = Set.of(board.links)
  var links = Set<Link>()
  for link in board.links {
    links.add(Link { ..link, is_two_way: true })
    if not described.has(Link { ..link, from: link.to, to: link.from }) { links.add(link) }
  }

  links
}

pub fn Renaming.of_link(self, link: Link) -> Link {
  Link { ..moved_link(link, @cells), owner: link.owner.map(color => Int(@colors[color])) }
}

pub fn moved_link(link: Link, cells: [Size]) -> Link {
  Link { ..link, from: cells[link.from], to: cells[link.to] }
}

pub fn moved_special(special: Special, cells: [Size], colors: [Size]) -> Special {
  Special { ..special, cell: cells[special.cell], owner: special.owner.map(color => colors[color]) }
}

fn can_become(board: Board, color: Int) -> Set<Int> {
  var reached = Set.of([color])
  for _ in board.interchangeable {
    for colors in board.interchangeable {
      if colors.any(other => reached.has(other)) { reached.extend(colors) }
    }
  }

  reached
}

// A player is a side, or a color in no side.
pub fn player_of(board: Board, color: Int) -> List<Int> {
  if board.sides.first_where(side => side.has(color)) is some(side) { side } else { [color] }
}

// Keeps the renamings that turn any mover into the player that has color 0.
pub fn putting_first(board: Board, allowed: [Renaming], mover: Int?) -> List<Renaming> {
  color = mover else return copy allowed
  allowed.filter(renaming => player_of(board, 0).has(renaming.colors[color]))
}

// Keeps the renamings that leave the mover the same player.
pub fn keeping_mover(board: Board, allowed: [Renaming], mover: Int) -> List<Renaming> {
  allowed.filter(renaming => player_of(board, mover).has(renaming.colors[mover]))
}

pub fn permutations(count: Size) -> List<List<Size>> {
  if count == 0 { return [[]] }
  permutations(count - 1).flat_map(shorter => {
    List.filled_by(count, at => {
      var longer = copy shorter
      longer.insert(at, count - 1)
      longer
    })
  })
}

pub fn Renaming.of_position<colors, words>(
  self,
  position: Position<colors, words>,
) -> Position<colors, words> {
  var image = Position<colors, words> {}
  for color, bitboard in position.bits {
    for word, bits in bitboard {
      var left = bits
      while left != 0 {
        cell = 64 * word + left.trailing_zeros()
        target = if cell < @cells.size { @cells[cell] } else { cell }
        image.bits[@colors[color]][target / 64] |= u64(1) << (target % 64)
        left &= left - 1
      }
    }
  }

  image
}

pub fn Renaming.of_move(self, move: Move) -> Move {
  Move {
    color: @colors[move.color],
    from: move.from.map(cell => Int(@cells[cell])),
    to: move.to.map(cell => Int(@cells[cell])),
    promotion: move.promotion.map(color => i32(@colors[color])),
  }
}

// Keeps each move unless a symmetry of the position turns it into an earlier one.
pub fn distinct_moves<colors, words>(
  allowed: [Renaming],
  position: Position<colors, words>,
  moves: [Move],
) -> List<Move> {
  own = allowed.filter(renaming => renaming.of_position(position) == position)
  spelled_out = moves.map(move => Move { ..move, promotion: move.promotion else i32(move.color) })
  var kept = List<Move>()
  for at, move in moves {
    if not own.any(renaming => spelled_out[..at].has(renaming.of_move(spelled_out[at]))) {
      kept.push(move)
    }
  }

  kept
}

// Lifts a piece and puts it down, as its promotion if it has one.
pub fn played<colors, words>(
  position: Position<colors, words>,
  move: Move,
) -> Position<colors, words> {
  var next = position
  if move.from is some(cell) { next.remove(move.color, cell) }
  if move.to is some(cell) { next.add(move.promotion else move.color, cell) }
  next
}

// The spec doesn't say which image is picked, so these two are written from reducing.stet's words.
fn plain_fingerprint<colors, words>(position: Position<colors, words>, cell_count: Size) -> Int {
  var sum = 0
  for bitboard in position.bits {
    var hash = 0
    for word, bits in bitboard {
      var left = bits
      while left != 0 {
        cell = 64 * word + left.trailing_zeros()
        if cell < cell_count { hash ^= Int(splitmix.mix(u64(cell) + 1) % 65_536) }
        left &= left - 1
      }
    }

    sum += hash * (2 * hash + 1)
  }

  sum % 65_536
}

// Returns the place of the first renaming that gives the greatest of the images that have the least
// fingerprint.
pub fn plain_choice<colors, words>(allowed: [Renaming], position: Position<colors, words>) -> Int {
  images = allowed.map(renaming => renaming.of_position(position))
  prints = images.map(image => plain_fingerprint(image, allowed[0].cells.size))
  least = prints.min()
  var best = prints.find_where(print => print == least) else panic("one of them is the least")
  for at, image in images {
    if prints[at] == least and image.bits > images[best].bits { best = at }
  }

  best
}

// Follows each renaming with each trade of these twins. The trades are in dictionary order. So if
// the twins are listed by their lowest colors, the first trade that sorts a position keeps its
// equal twins in their order, as the package does.
pub fn with_trades(renamings: [Renaming], twins: [List<Int>]) -> List<Renaming> {
  orders = permutations(twins.size).sorted()
  renamings.flat_map(renaming => orders.map(order => renaming.then_trade(twins, order)))
}

// If the renaming turns the mover into a twin of the first player, this has those two trade places.
pub fn Renaming.then_put_first(self, twins: [List<Int>], mover: Int) -> Renaming {
  var order: List<Size> = List.filled_by(twins.size, place => place)
  if twins.find_where(twin => twin.has(@colors[mover])) is some(place) and twins[0].has(0) {
    order.swap(0, place)
  }

  @then_trade(twins, order)
}

// The order says whose place each twin takes.
fn Renaming.then_trade(self, twins: [List<Int>], order: [Size]) -> Renaming {
  var trade: List<Size> = List.filled_by(@colors.size, color => color)
  for place, twin in twins {
    for kind, color in twin { trade[color] = twins[order[place]][kind] }
  }

  Renaming { cells: @cells, colors: @colors.map(color => trade[color]) }
}
