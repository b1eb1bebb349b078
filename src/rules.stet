// Says which rearrangements of a board are allowed. The search proposes them, and this decides.

import graph { UnionFind }

import ./board { Board, Link, Problem, Special, is_valid, validate }

// Says where each cell goes, and what each color becomes.
pub data Symmetry { cells: List<Size>, colors: List<Size> }

// A valid board, with its links and special squares in a form that's quick to look up.
pub type Rules {
  pub readonly board: Board,
  // Two colors may trade places if they have the same number here.
  pub readonly teams: List<Size>,
  links: Set<Link>,
  specials: Set<Special>,
}
  claim is_valid(@board, @teams.size)
  claim every link: Link { @links.has(link) == @board.links.has(link) }
  claim every special: Special { @specials.has(special) == @board.specials.has(special) }

pub fn Rules.new(board: Board, color_count: Size) -> Rules fails Problem {
  claim succeeds == is_valid(board, color_count)
  claim if succeeds { result.board == board and result.teams.size == color_count }

  validate(board, color_count)
  var teams = UnionFind.new()
  for colors in board.interchangeable {
    for color in colors { _ = teams.union(colors[0], color) }
  }

  Rules {
    board,
    teams: List.filled_by(color_count, color => teams.find(color)),
    links: Set.of(board.links),
    specials: Set.of(board.specials),
  }
}

// Twins are colors that may trade places while every cell stays where it is: they're
// interchangeable and own the same squares. Returns each color's nearest twin among the colors
// before it.
pub fn Rules.previous_twins(self) -> List<Size?> {
  var owned = List.filled(@teams.size, Set<(Int, Int)>())
  for special in @board.specials {
    if special.owner is some(color) { owned[color].add((special.cell, special.kind)) }
  }

  List.filled_by(@teams.size, color => {
    for other in reverse 0..color {
      if @teams[other] == @teams[color] and owned[other] == owned[color] { return other }
    }

    none
  })
}

pub fn Rules.allows(self, symmetry: Symmetry) -> Bool {
  claim result == is_allowed(@board, @teams, symmetry)
  claim if result { reverses_no_one_way_link(@board, symmetry) }

  is_shuffle(symmetry.cells, @board.cell_count)
    and is_shuffle(symmetry.colors, @teams.size)
    and (every color, team in @teams { @teams[symmetry.colors[color]] == team })
    and @board.links.all(link => @links.has(symmetry.link_image(link)))
    and @board.specials.all(special => @specials.has(symmetry.special_image(special)))
}

fn Symmetry.link_image(self, link: Link) -> Link {
  Link { from: @cells[link.from], to: @cells[link.to], kind: link.kind }
}

fn Symmetry.special_image(self, special: Special) -> Special {
  Special {
    cell: @cells[special.cell],
    kind: special.kind,
    owner: if special.owner is some(color) { @colors[color] } else { none },
  }
}

// Whether the list has each number below `count` exactly once.
fn is_shuffle(images: [Size], count: Size) -> Bool {
  claim result == is_one_to_one(images, count)

  if images.size != count { return false }
  var is_taken = List.filled(count, false)
  for image in images {
    if image >= count or is_taken[image] { return false }
    is_taken[image] = true
  }

  true
}

// The definitions below are only for the claims. They share no code with the check above.

pub spec fn is_allowed(board: Board, teams: [Size], symmetry: Symmetry) -> Bool {
  is_one_to_one(symmetry.cells, board.cell_count)
    and is_one_to_one(symmetry.colors, teams.size)
    and (every color, team in teams { teams[symmetry.colors[color]] == team })
    and (every link in board.links {
      any image in board.links {
        image.kind == link.kind
          and symmetry.cells.get(link.from) == image.from
          and symmetry.cells.get(link.to) == image.to
      }
    })
    and every special in board.specials {
      any image in board.specials {
        image.kind == special.kind
          and symmetry.cells.get(special.cell) == image.cell
          and if special.owner is some(color) {
            image.owner is some(owner) and symmetry.colors.get(color) == owner
          } else {
            image.owner is none
          }
      }
    }
}

// No link is ever laid backward along a one-way link, whether that's itself or another.
pub spec fn reverses_no_one_way_link(board: Board, symmetry: Symmetry) -> Bool {
  every link in board.links {
    every street in board.links {
      if street.kind == link.kind and is_one_way(board, street) {
        symmetry.cells.get(link.from) != street.to or symmetry.cells.get(link.to) != street.from
      }
    }
  }
}

spec fn is_one_way(board: Board, link: Link) -> Bool {
  every other in board.links {
    other.kind != link.kind or other.from != link.to or other.to != link.from
  }
}

spec fn is_one_to_one(images: [Size], count: Int) -> Bool {
  images.size == count and every i in 0..images.size {
    images[i] < count and every j in 0..i { images[i] != images[j] }
  }
}
