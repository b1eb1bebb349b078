// The allowed symmetries form a group, and none of them reverses a one-way link.

part of allowed

pub proof fn doing_nothing_is_allowed(board: Board, color_count: Size) {
  claim is_allowed(board, color_count, Renaming {
    cells: unmoved(board.cell_count),
    colors: unmoved(color_count),
  })
}

pub proof fn product_is_allowed(
  board: Board,
  color_count: Size,
  first: Renaming,
  second: Renaming,
) {
  require is_allowed(board, color_count, first), is_allowed(board, color_count, second)
  claim is_allowed(board, color_count, first.followed_by(second))

  prove every color, image in first.colors {
    are_teammates(board, color, sent(second.colors, image))
  } by {
    joining_is_transitive(board.interchangeable, color, image, sent(second.colors, image))
  }

  prove every side in board.sides {
    composed(side, composed(first.colors, second.colors))
      == composed(composed(side, first.colors), second.colors)
  }
}

pub proof fn inverse_is_allowed(board: Board, color_count: Size, renaming: Renaming) {
  require is_allowed(board, color_count, renaming)
  claim is_allowed(board, color_count, renaming.inverse())

  inverse_undoes(renaming.cells)
  inverse_undoes(renaming.colors)
  prove every color, origin in inverse_of(renaming.colors) {
    are_teammates(board, color, origin)
  } by {
    joining_is_mutual(board.interchangeable, origin, color)
  }

  inverse_keeps_sides(board, renaming.colors, inverse_of(renaming.colors))
  inverse_keeps_links(board, renaming, renaming.inverse())
  inverse_keeps_one_way_links(board, renaming, renaming.inverse())
  inverse_keeps_specials(board, renaming, renaming.inverse())
}

proof fn inverse_keeps_sides(board: Board, forward: [Int], backward: [Int]) {
  require keeps_sides(board, forward), undoes(backward, forward)
  claim keeps_sides(board, backward)

  prove every side in board.sides { composed(composed(side, forward), backward) == side }

  reaches_every_item(board.sides, side => side, side => composed(side, forward))
}

proof fn inverse_keeps_links(board: Board, forward: Renaming, backward: Renaming) {
  require keeps_links(board, forward)
  require undoes(backward.cells, forward.cells), undoes(backward.colors, forward.colors)
  claim keeps_links(board, backward)

  reaches_every_item(
    board.links.map(link => Link { ..link, is_two_way: false }),
    link => (link.kind, link.from, link.to, link.owner),
    link => (
      link.kind,
      sent(forward.cells, link.from),
      sent(forward.cells, link.to),
      sent_if_any(forward.colors, link.owner),
    ),
  )
}

proof fn inverse_keeps_one_way_links(board: Board, forward: Renaming, backward: Renaming) {
  require keeps_one_way_links(board, forward)
  require undoes(backward.cells, forward.cells), undoes(backward.colors, forward.colors)
  claim keeps_one_way_links(board, backward)

  reaches_every_item(
    board.links.filter(link => is_one_way(board, link)),
    link => (link.kind, link.from, link.to, link.owner),
    link => (
      link.kind,
      sent(forward.cells, link.from),
      sent(forward.cells, link.to),
      sent_if_any(forward.colors, link.owner),
    ),
  )
}

proof fn inverse_keeps_specials(board: Board, forward: Renaming, backward: Renaming) {
  require keeps_specials(board, forward)
  require undoes(backward.cells, forward.cells), undoes(backward.colors, forward.colors)
  claim keeps_specials(board, backward)

  reaches_every_item(
    board.specials,
    it => (it.kind, it.cell, it.owner),
    it => (it.kind, sent(forward.cells, it.cell), sent_if_any(forward.colors, it.owner)),
  )
}

pub proof fn twins_are_an_equivalence(
  board: Board,
  color_count: Int,
  a: [Int],
  b: [Int],
  c: [Int],
) {
  require is_player(board, color_count, a),
    is_player(board, color_count, b),
    is_player(board, color_count, c)
  claim are_twins(board, color_count, a, a)
  claim are_twins(board, color_count, a, b) == are_twins(board, color_count, b, a)
  claim if are_twins(board, color_count, a, b) and are_twins(board, color_count, b, c) {
    are_twins(board, color_count, a, c)
  }

  joining_is_mutual(board.interchangeable, a[0], b[0])
  joining_is_transitive(board.interchangeable, a[0], b[0], c[0])
  prove every kind, color in a {
    (second, third) = (b.get(kind) else color, c.get(kind) else color)
    own_the_same(board, color, color)
      and own_the_same(board, color, second) == own_the_same(board, second, color)
      and if own_the_same(board, color, second) and own_the_same(board, second, third) {
        own_the_same(board, color, third)
      } else {
        true
      }
  }
}

// No color has two places among the players.
pub proof fn players_are_apart(board: Board, color_count: Int, a: [Int], b: [Int]) {
  require has_valid_sides(board, color_count),
    is_player(board, color_count, a),
    is_player(board, color_count, b)
  claim every kind, color in a {
    every place, other in b { color != other or a == b and kind == place }
  }
}

pub proof fn trading_swaps_each_kind(board: Board, color_count: Int, a: [Int], b: [Int]) {
  require has_valid_sides(board, color_count), are_twins(board, color_count, a, b)
  claim every kind, color in a {
    traded(color, a, b) == b[kind] and traded(b[kind], a, b) == color
  }

  players_are_apart(board, color_count, a, b)
}

pub proof fn twins_may_trade(board: Board, color_count: Size, a: [Int], b: [Int]) {
  spec swap = trade(board, color_count, a, b)

  require has_valid_sides(board, color_count), are_twins(board, color_count, a, b)

  claim is_allowed(board, color_count, swap) and undoes(swap.colors, swap.colors)
  claim every color: Int { sent(swap.colors, color) == traded(color, a, b) }

  trading_swaps_each_kind(board, color_count, a, b)
  twins_are_an_equivalence(board, color_count, a, b, a)
  prove every color: Int { sent(swap.colors, color) == traded(color, a, b) }
  prove every color in 0..color_count { are_teammates(board, color, traded(color, a, b)) } by {
    joining_is_mutual(board.interchangeable, color, color)
  }

  prove every side in board.sides { board.sides.has(composed(side, swap.colors)) } by {
    players_are_apart(board, color_count, side, a)
    players_are_apart(board, color_count, side, b)
    prove composed(side, swap.colors) == if side == a { b } else if side == b { a } else { side }
  }

  recoloring_keeps_what_is_owned(board, swap.colors)
}

proof fn recoloring_keeps_what_is_owned(board: Board, colors: [Int]) {
  spec renaming = Renaming { cells: unmoved(board.cell_count), colors }

  require every color: Int { own_the_same(board, color, sent(colors, color)) }

  claim keeps_links(board, renaming) and keeps_one_way_links(board, renaming)
  claim keeps_specials(board, renaming)
}

pub proof fn doing_nothing_keeps_a_position<colors, words>(
  cell_count: Size,
  origins: [Int],
  position: Position<colors, words>,
) {
  require every color, origin in origins { origin == color }
  claim Renaming { cells: unmoved(cell_count), colors: inverse_of(origins) }.turns(
    position, position,
  )
}

pub proof fn empty_board_stays_empty<colors, words>(
  renaming: Renaming,
  position: Position<colors, words>,
) {
  require position == Position {}
  claim renaming.turns(position, position)
}

pub proof fn inverse_turns_back<colors, words>(
  board: Board,
  renaming: Renaming,
  position: Position<colors, words>,
  image: Position<colors, words>,
) {
  require is_allowed(board, colors, renaming), board.cell_count <= 64 * words
  require renaming.turns(position, image)
  claim is_allowed(board, colors, renaming.inverse()) and renaming.inverse().turns(image, position)

  inverse_is_allowed(board, colors, renaming)
  inverse_undoes(renaming.cells)
  inverse_undoes(renaming.colors)
  back = renaming.inverse()
  prove every color in 0..colors {
    every cell in 0..64 * words {
      position.holds(sent(back.colors, color), sent(back.cells, cell)) == image.holds(color, cell)
    }
  } by {
    turning_one_cell(renaming, position, image, sent(back.colors, color), sent(back.cells, cell))
  }
}

pub proof fn product_turns_twice<colors, words>(
  board: Board,
  first: Renaming,
  second: Renaming,
  position: Position<colors, words>,
  middle: Position<colors, words>,
  image: Position<colors, words>,
) {
  spec both = first.followed_by(second)

  require is_allowed(board, colors, first), is_allowed(board, colors, second)
  require first.turns(position, middle), second.turns(middle, image), board.cell_count <= 64 * words

  claim is_allowed(board, colors, both) and both.turns(position, image)

  product_is_allowed(board, colors, first, second)
  prove every color in 0..colors {
    every cell in 0..64 * words {
      image.holds(sent(both.colors, color), sent(both.cells, cell)) == position.holds(color, cell)
    }
  }
}

pub proof fn image_is_unique<colors, words>(
  board: Board,
  renaming: Renaming,
  position: Position<colors, words>,
  a: Position<colors, words>,
  b: Position<colors, words>,
) {
  require is_allowed(board, colors, renaming), board.cell_count <= 64 * words
  require renaming.turns(position, a), renaming.turns(position, b)
  claim a == b

  inverse_turns_back(board, renaming, position, a)
  inverse_turns_back(board, renaming, position, b)
  same_cells_are_equal(a, b)
}

proof fn turning_one_cell<colors, words>(
  renaming: Renaming,
  position: Position<colors, words>,
  image: Position<colors, words>,
  color: Int,
  cell: Int,
) {
  require renaming.turns(position, image), 0 <= color < colors, 0 <= cell < 64 * words
  claim image.holds(sent(renaming.colors, color), sent(renaming.cells, cell))
    == position.holds(color, cell)
}

pub proof fn allowed_keeps_directions(board: Board, color_count: Size, renaming: Renaming) {
  require is_allowed(board, color_count, renaming)
  claim reverses_no_one_way_link(board, renaming)
}

pub proof fn allowed_keeps_owners(board: Board, color_count: Size, renaming: Renaming) {
  require is_allowed(board, color_count, renaming)
  claim gives_no_link_away(board, renaming)
}

pub proof fn allowed_keeps_sides_whole(board: Board, color_count: Size, renaming: Renaming) {
  require has_valid_sides(board, color_count), is_allowed(board, color_count, renaming)
  claim splits_no_side(board, renaming.colors)

  prove every side in board.sides {
    every other in board.sides {
      every color in side {
        not other.has(sent(renaming.colors, color)) or other == composed(side, renaming.colors)
      }
    }
  } by {
    players_are_apart(board, color_count, composed(side, renaming.colors), other)
  }
}

// If two symmetries each turn a color into the first player, then going there by one and back by
// the other turns the first color into the second's player.
pub proof fn meeting_at_the_first_player(
  board: Board,
  color_count: Size,
  there: Renaming,
  a: Int,
  back: Renaming,
  b: Int,
) {
  require has_valid_sides(board, color_count), 0 <= a < color_count, 0 <= b < color_count
  require is_allowed(board, color_count, there), is_allowed(board, color_count, back)
  require are_one_player(board, sent(there.colors, a), 0),
    are_one_player(board, sent(back.colors, b), 0)
  claim are_one_player(board, sent(there.followed_by(back.inverse()).colors, a), b)

  (from_a, from_b) = (sent(there.colors, a), sent(back.colors, b))
  inverse_is_allowed(board, color_count, back)
  allowed_keeps_a_player_together(board, color_count, back.inverse(), from_a, from_b)
}

proof fn allowed_keeps_a_player_together(
  board: Board,
  color_count: Size,
  renaming: Renaming,
  a: Int,
  b: Int,
) {
  require is_allowed(board, color_count, renaming), are_one_player(board, a, b)
  claim are_one_player(board, sent(renaming.colors, a), sent(renaming.colors, b))
}

proof fn joining_is_mutual(lists: [List<Int>], a: Int, b: Int) {
  claim are_joined(lists, a, b) == are_joined(lists, b, a)
  claim a != b or are_joined(lists, a, b)

  if lists.size > 0 { joining_is_mutual(lists[..lists.size - 1], a, b) }
}

proof fn joining_is_transitive(lists: [List<Int>], a: Int, b: Int, c: Int) {
  decreases lists.size
  claim if are_joined(lists, a, b) and are_joined(lists, b, c) { are_joined(lists, a, c) }

  if lists.last() is some(last) {
    earlier = lists[..lists.size - 1]
    joining_is_transitive(earlier, a, b, c)
    joining_is_mutual(earlier, b, c)
    if last.find_where(color => are_joined(earlier, b, color)) is some(at) {
      joining_is_transitive(earlier, a, b, last[at])
      joining_is_transitive(earlier, c, b, last[at])
    }
  }
}
