// Says which rearrangements of a board are allowed. The search proposes them, and this decides.

import graph { UnionFind }

import ./allowed {
  Renaming, are_joined, are_teammates, are_twins, is_in_a_side, is_player, is_allowed, has_match,
  is_one_way, own_the_same, owns_links_of, owns_square, reverses_no_one_way_link,
}
import ./board { Board, Link, Problem, Special, is_valid, validate }
import ./orders { is_shuffle }

// Says where each cell goes, and what each color becomes.
pub data Symmetry { cells: List<u32>, colors: List<u32> }

pub spec fn Symmetry.renaming(self) -> Renaming { Renaming { cells: @cells, colors: @colors } }

// A valid board, with its links and special squares in a form that's quick to look up.
pub type Rules {
  pub readonly board: Board,
  // Two colors are interchangeable if they have the same number here.
  pub readonly teams: List<Size>,
  side_colors: Set<Int>,
  pub readonly links: Set<Link>,
  specials: Set<Special>,
}
  where board.cell_count + teams.size <= u32.max_value()
    and teams.all(team => team < teams.size)
    and board.links.all(
      link => 0 <= link.from < board.cell_count and 0 <= link.to < board.cell_count
    )
    and board.links.all(link => link.owner is none or 0 <= (link.owner else 0) < teams.size)
    and board.specials.all(special => 0 <= special.cell < board.cell_count)
    and board.specials.all(
      special => special.owner is none or 0 <= (special.owner else 0) < teams.size
    )
  claim is_valid(@board, @teams.size)
  claim are_teams(@teams, @board.interchangeable)
  claim every color: Int { @side_colors.has(color) == is_in_a_side(@board, color) }
  claim every link: Link { @links.has(link) == @board.links.has(link) }
  claim every special: Special { @specials.has(special) == @board.specials.has(special) }

pub fn Rules.new(board: Board, color_count: Size) -> Rules fails Problem {
  claim succeeds == is_valid(board, color_count)
  claim if succeeds { result.board == board and result.teams.size == color_count }

  validate(board, color_count)

  // allow(slow-guard): This is checked once, so that the search can rely on it.
  Rules {
    board,
    teams: teams_of(board.interchangeable, color_count),
    side_colors: Set.of(board.sides.flat_map(side => side)),
    links: Set.of(board.links),
    specials: Set.of(board.specials),
  }
}

spec fn are_teams(teams: [Int], lists: [List<Int>]) -> Bool {
  every a in 0..teams.size {
    every b in 0..teams.size { (teams[a] == teams[b]) == are_joined(lists, a, b) }
  }
}

fn teams_of(lists: [List<Int>], color_count: Size) -> List<Size> {
  claim result.size == color_count and are_teams(result, lists)

  var teams = UnionFind.new()
  for done, colors in lists {
    invariant every a: Int {
      every b: Int {
        (teams.smallest_in_set(a) == teams.smallest_in_set(b)) == are_joined(lists[..done], a, b)
      }
    }

    // allow(slow-guard): Each list is checked once.
    join(edit teams, colors)
  }

  spec joined = teams
  List.filled_by(color_count, color => {
    invariant teams.has_same_roots(joined)

    teams.find(color)
  })
}

// Merges the teams of all of these colors.
fn join(edit teams: UnionFind, colors: [Int]) {
  require colors.all(color => 0 <= color <= u32.max_value())
  claim has_merged(old teams, teams, colors)

  for done, color in colors {
    invariant has_merged(old teams, teams, colors[..done])

    _ = teams.union(colors[0], color)
  }
}

spec fn has_merged(before: UnionFind, after: UnionFind, colors: [Int]) -> Bool {
  every a: Int {
    every b: Int {
      (after.smallest_in_set(a) == after.smallest_in_set(b))
        == (before.smallest_in_set(a) == before.smallest_in_set(b)
          or meets(before, a, colors) and meets(before, b, colors))
    }
  }
}

spec fn meets(teams: UnionFind, color: Int, others: [Int]) -> Bool {
  any other in others { teams.smallest_in_set(other) == teams.smallest_in_set(color) }
}

// Returns each color's player, which is its side, or just itself if it's in no side. A player's
// number is its lowest color, which doesn't depend on the order of the description.
pub fn Rules.players(self) -> List<List<Int>> {
  claim result.size == @teams.size
  claim every color, player in result {
    is_player(@board, @teams.size, player) and player.has(color)
  }

  var players = List<List<Int>>()
  for color in 0..@teams.size {
    match @board.sides.first_where(side => side.has(color)) {
      some(side) => players.push(side)
      none => players.push([color])
    }
  }

  players
}

// Twins are players that may trade places while every cell stays where it is: they're both sides or
// are interchangeable, and own the same squares and links. For each player's number, this returns
// that of its nearest twin among the players before it. A side's other colors get none.
pub fn Rules.previous_twins(self) -> List<Size?> {
  claim result.size == @teams.size
  claim are_previous_twins(@board, @teams.size, @players(), result)

  players = @players()
  owned = List.filled_by(@teams.size, color => squares_of(@board.specials, color))
  var twins = List<Size?>(), numbers = List<Size>()
  for color, player in players {
    invariant twins.size == color and are_previous_twins(@board, @teams.size, players, twins)
    invariant every number in numbers { number < color and is_lowest(number, players[number]) }

    if player.any(other => other < color) {
      twins.push(none)
      continue
    }

    twins.push(numbers.last_where(other => @are_twins(owned, player, players[other])))
    numbers.push(color)
  }

  twins
}

pub spec fn are_previous_twins(
  board: Board,
  color_count: Int,
  players: [List<Int>],
  twins: [Size?],
) -> Bool {
  twins.size <= players.size and every number, previous in twins {
    if previous is some(twin) {
      twin < number
        and is_lowest(number, players[number])
        and is_lowest(twin, players[twin])
        and are_twins(board, color_count, players[number], players[twin])
    }
  }
}

spec fn is_lowest(color: Int, player: [Int]) -> Bool {
  every other in player { color <= other }
}

// Takes each color's special squares.
fn Rules.are_twins(self, squares: [Set<(Int, Int)>], a: [Int], b: [Int]) -> Bool {
  proved require every color, owned in squares { are_squares_of(owned, @board.specials, color) }
  claim if result and is_player(@board, @teams.size, a) and is_player(@board, @teams.size, b) {
    are_twins(@board, @teams.size, a, b)
  }

  a.size == b.size
    and @are_teammates(a[0], b[0])
    and every kind, color in a { @own_the_same(squares, color, b[kind]) }
}

fn Rules.own_the_same(self, squares: [Set<(Int, Int)>], a: Int, b: Int) -> Bool {
  proved require every color, owned in squares { are_squares_of(owned, @board.specials, color) }
  claim if result { own_the_same(@board, a, b) }

  (of_a, of_b) = (squares[a], squares[b])
  if of_a != of_b { return false }
  prove every it in @board.specials { of_a.has((it.cell, it.kind)) == of_b.has((it.cell, it.kind)) }
  @owns_links_of(a, b) and @owns_links_of(b, a)
}

fn Rules.owns_links_of(self, color: Int, other: Int) -> Bool {
  claim result == owns_links_of(@board, color, other)

  @board.links.all(link => link.owner != other or @has_match(link, Link { ..link, owner: color }))
}

// Returns the cell and the kind of each special square that belongs to this color.
fn squares_of(specials: [Special], color: Int) -> Set<(Int, Int)> {
  claim are_squares_of(result, specials, color)

  var squares = Set<(Int, Int)>()
  for special in specials {
    if special.owner == color { squares.add((special.cell, special.kind)) }
  }

  squares
}

spec fn are_squares_of(squares: Set<(Int, Int)>, specials: [Special], color: Int) -> Bool {
  every cell: Int {
    every kind: Int {
      squares.has((cell, kind)) == owns_square(specials, color, cell, kind)
    }
  }
}

pub fn Rules.allows(self, symmetry: Symmetry) -> Bool {
  claim result == is_allowed(@board, @teams.size, symmetry.renaming())
  claim if result { reverses_no_one_way_link(@board, symmetry.renaming()) }

  is_shuffle(symmetry.cells, @board.cell_count)
    and is_shuffle(symmetry.colors, @teams.size)
    and (every color, image in symmetry.colors { @are_teammates(color, image) })
    and @board.sides.all(side => @board.sides.has(side.map(color => Int(symmetry.colors[color]))))
    and @board.links.all(link => @has_match(link, symmetry.link_image(link)))
    and @board.specials.all(special => @specials.has(symmetry.special_image(special)))
}

fn Rules.are_teammates(self, a: Int, b: Int) -> Bool {
  claim result == are_teammates(@board, a, b)

  if @side_colors.has(a) { return @side_colors.has(b) }
  @teams[a] == @teams[b] and not @side_colors.has(b)
}

inline fn Rules.has_match(self, link: Link, image: Link) -> Bool {
  claim result == has_match(@board, link, image)

  @has_arrow(image) and (not @is_one_way(link) or @is_one_way(image))
}

// Whether the board has this arrow, by itself or as half of a two-way link.
inline fn Rules.has_arrow(self, link: Link) -> Bool {
  @links.has(link) or @links.has(Link { ..link, is_two_way: not link.is_two_way })
}

pub inline fn Rules.is_one_way(self, link: Link) -> Bool {
  claim result == is_one_way(@board, link)

  not link.is_two_way
    and @links.has(link)
    and not @links.has(Link { ..link, from: link.to, to: link.from })
}

inline fn Symmetry.link_image(self, link: Link) -> Link {
  Link { ..link, from: @cells[link.from], to: @cells[link.to], owner: @owner_image(link.owner) }
}

inline fn Symmetry.special_image(self, special: Special) -> Special {
  Special { ..special, cell: @cells[special.cell], owner: @owner_image(special.owner) }
}

inline fn Symmetry.owner_image(self, owner: Int?) -> Int? {
  if owner is some(color) { @colors[color] } else { none }
}
