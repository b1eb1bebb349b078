// Says what the claims mean by an allowed symmetry. It shares no code with what it judges.

part proofs/allowed

import ./board { Board, Link, Special, has_valid_sides }
import ./permutations {
  composed, inverse_of, inverse_undoes, is_one_to_one, reaches_every_item, sent, traded, undoes,
  unmoved,
}
import ./position { Position, same_cells_are_equal }

// Says where each cell goes, and what each color becomes.
pub spec data Renaming { cells: List<Int>, colors: List<Int> }

pub spec fn Renaming.followed_by(self, second: Renaming) -> Renaming {
  Renaming { cells: composed(@cells, second.cells), colors: composed(@colors, second.colors) }
}

pub spec fn Renaming.inverse(self) -> Renaming {
  Renaming { cells: inverse_of(@cells), colors: inverse_of(@colors) }
}

// Whether it turns the position into the image. A spare bit stays where it is, and goes with its
// color.
pub spec fn Renaming.turns<colors, words>(
  self,
  position: Position<colors, words>,
  image: Position<colors, words>,
) -> Bool {
  opaque

  every color in 0..colors {
    every cell in 0..64 * words {
      image.holds(sent(@colors, color), sent(@cells, cell)) == position.holds(color, cell)
    }
  }
}

pub spec fn is_allowed(board: Board, color_count: Int, renaming: Renaming) -> Bool {
  opaque

  claim if result { is_one_to_one(renaming.cells, board.cell_count) }
  claim if result { is_one_to_one(renaming.colors, color_count) }

  is_one_to_one(renaming.cells, board.cell_count)
    and is_one_to_one(renaming.colors, color_count)
    and keeps_teams(board, renaming.colors)
    and keeps_sides(board, renaming.colors)
    and keeps_links(board, renaming)
    and keeps_one_way_links(board, renaming)
    and keeps_specials(board, renaming)
}

pub spec fn are_symmetric<colors, words>(
  board: Board,
  a: Position<colors, words>,
  b: Position<colors, words>,
) -> Bool {
  any renaming: Renaming { is_allowed(board, colors, renaming) and renaming.turns(a, b) }
}

spec fn keeps_teams(board: Board, colors: [Int]) -> Bool {
  opaque

  every color in 0..colors.size { are_teammates(board, color, sent(colors, color)) }
}

// Both colors are in sides, or neither is and they're interchangeable.
pub spec fn are_teammates(board: Board, a: Int, b: Int) -> Bool {
  is_in_a_side(board, a) == is_in_a_side(board, b)
    and (is_in_a_side(board, a) or are_joined(board.interchangeable, a, b))
}

pub spec fn is_in_a_side(board: Board, color: Int) -> Bool {
  any side in board.sides { side.has(color) }
}

// Each side's colors become those of one side, in order.
spec fn keeps_sides(board: Board, colors: [Int]) -> Bool {
  opaque

  every side in board.sides { board.sides.has(composed(side, colors)) }
}

spec fn keeps_links(board: Board, renaming: Renaming) -> Bool {
  opaque

  every link in board.links {
    any image in board.links { lands_on(renaming, link, image) }
  }
}

spec fn keeps_one_way_links(board: Board, renaming: Renaming) -> Bool {
  opaque

  every link in board.links {
    if is_one_way(board, link) {
      any image in board.links { lands_on(renaming, link, image) and is_one_way(board, image) }
    }
  }
}

spec fn lands_on(renaming: Renaming, link: Link, image: Link) -> Bool {
  image.kind == link.kind
    and image.from == sent(renaming.cells, link.from)
    and image.to == sent(renaming.cells, link.to)
    and image.owner == sent_if_any(renaming.colors, link.owner)
}

spec fn keeps_specials(board: Board, renaming: Renaming) -> Bool {
  opaque

  every special in board.specials {
    any image in board.specials {
      image.kind == special.kind
        and image.cell == sent(renaming.cells, special.cell)
        and image.owner == sent_if_any(renaming.colors, special.owner)
    }
  }
}

pub spec fn sent_if_any(images: [Int], number: Int?) -> Int? {
  if number is some(n) { sent(images, n) } else { none }
}

// Whether a chain of these lists leads from one color to the other, each sharing a color with the
// next. The shortest chain either leaves out the last list, or goes through it once.
pub spec fn are_joined(lists: [List<Int>], a: Int, b: Int) -> Bool {
  decreases lists.size

  last = lists.last() else return a == b
  earlier = lists[..lists.size - 1]
  are_joined(earlier, a, b)
    or (any color in last { are_joined(earlier, a, color) })
      and any color in last { are_joined(earlier, b, color) }
}

// A player is a side, or a color that's in no side.
pub spec fn is_player(board: Board, color_count: Int, player: [Int]) -> Bool {
  player.size > 0
    and (every color in player { 0 <= color < color_count })
    and (board.sides.has(player) or player.size == 1 and not is_in_a_side(board, player[0]))
}

pub spec fn are_one_player(board: Board, a: Int, b: Int) -> Bool {
  a == b or any side in board.sides { side.has(a) and side.has(b) }
}

// Whether one allowed symmetry turns a position into another, and its mover into the other's mover.
pub spec fn are_symmetric_with_movers<colors, words>(
  board: Board,
  a: Position<colors, words>,
  a_mover: Int,
  b: Position<colors, words>,
  b_mover: Int,
) -> Bool {
  any renaming: Renaming {
    is_allowed(board, colors, renaming)
      and renaming.turns(a, b)
      and are_one_player(board, sent(renaming.colors, a_mover), b_mover)
  }
}

// Twins are players that may trade places while every cell stays where it is.
pub spec fn are_twins(board: Board, color_count: Int, a: [Int], b: [Int]) -> Bool {
  opaque

  claim if result {
    is_player(board, color_count, a) and is_player(board, color_count, b)
  }

  claim if result { a.size == b.size }

  is_player(board, color_count, a)
    and is_player(board, color_count, b)
    and a.size == b.size
    and are_teammates(board, a[0], b[0])
    and every kind, color in a { own_the_same(board, color, b[kind]) }
}

// Two twins trade places, and no cell moves.
pub spec fn trade(board: Board, color_count: Size, a: [Int], b: [Int]) -> Renaming {
  Renaming {
    cells: unmoved(board.cell_count),
    colors: unmoved(color_count).map(color => traded(color, a, b)),
  }
}

pub spec fn own_the_same(board: Board, a: Int, b: Int) -> Bool {
  opaque

  owns_squares_of(board, a, b)
    and owns_squares_of(board, b, a)
    and owns_links_of(board, a, b)
    and owns_links_of(board, b, a)
}

pub spec fn owns_links_of(board: Board, color: Int, other: Int) -> Bool {
  every link in board.links {
    link.owner != other or has_match(board, link, Link { ..link, owner: color })
  }
}

// The board has the image's arrow, and that's one-way if the link is.
pub spec fn has_match(board: Board, link: Link, image: Link) -> Bool {
  (board.links.has(image) or board.links.has(Link { ..image, is_two_way: not image.is_two_way }))
    and (not is_one_way(board, link) or is_one_way(board, image))
}

pub spec fn owns_squares_of(board: Board, color: Int, other: Int) -> Bool {
  every special in board.specials {
    special.owner != other or owns_square(board.specials, color, special.cell, special.kind)
  }
}

pub spec fn owns_square(specials: [Special], color: Int, cell: Int, kind: Int) -> Bool {
  any special in specials {
    special.owner == color and special.cell == cell and special.kind == kind
  }
}

// No piece leaves the sides or joins them. One that goes to a side keeps its kind, and takes the
// rest of its own side along.
pub spec fn splits_no_side(board: Board, colors: [Int]) -> Bool {
  (every color, image in colors { is_in_a_side(board, color) == is_in_a_side(board, image) })
    and every side in board.sides {
      every other in board.sides {
        every kind, color in side {
          if other.has(sent(colors, color)) {
            other.get(kind) == sent(colors, color)
              and every fellow in side { other.has(sent(colors, fellow)) }
          }
        }
      }
    }
}

// Wherever a link goes, its new owner has one like it. A link with no owner finds one with none.
pub spec fn gives_no_link_away(board: Board, renaming: Renaming) -> Bool {
  every link in board.links {
    any image in board.links {
      (image.from, image.to) == (sent(renaming.cells, link.from), sent(renaming.cells, link.to))
        and image.kind == link.kind
        and match link.owner {
          some(color) => image.owner == sent(renaming.colors, color)
          none => image.owner is none
        }
    }
  }
}

// No one-way link is ever laid backward along a one-way link of its new owner, whether that's
// itself or another.
pub spec fn reverses_no_one_way_link(board: Board, renaming: Renaming) -> Bool {
  every link in board.links {
    every street in board.links {
      if street.kind == link.kind
          and street.owner == sent_if_any(renaming.colors, link.owner)
          and is_one_way(board, link)
          and is_one_way(board, street) {
        sent(renaming.cells, link.from) != street.to or sent(renaming.cells, link.to) != street.from
      }
    }
  }
}

// The board has it as a one-way link, and has no one-way link of its kind and owner that runs back.
pub spec fn is_one_way(board: Board, link: Link) -> Bool {
  not link.is_two_way
    and board.links.has(link)
    and not board.links.has(Link { ..link, from: link.to, to: link.from })
}
