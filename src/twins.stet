// Twins are players that may trade places while no cell moves. The search leaves those trades out,
// so they're made as a position or a move is reduced.

import ./allowed { are_twins, is_player, twins_are_an_equivalence }
import ./board { Board, has_valid_sides }
import ./move { are_alike }
import ./permutations { traded }
import ./position { Position }
import ./rules { Rules, are_previous_twins }

pub type Twins<colors> {
  // Has each player's colors. A player is a side, or a color that's in no side.
  pub readonly players: List<List<Int>>,
  // Has each player's nearest twin among those before it.
  pub readonly previous: List<Size?>,
  // Has each player's colors again, in the order that they're compared.
  keys: List<List<Size>>,
  // Says which player each color belongs to.
  pub readonly player_numbers: [Size; colors],
  // Says of each player whether it's player 0 or one of its twins.
  are_like_first: [Bool; colors],
  // Says what `previous` does, by color, for the players that have only one.
  pub readonly previous_colors: [Size?; colors],
  // Is true if some twins have several colors.
  pub readonly are_some_sides: Bool,
  // Sorting twins leaves the colors below this one as they are.
  pub readonly unsorted_count: Size,
  // It gives that color the greatest bitboard of these colors. There are none if it isn't that
  // simple.
  pub readonly rivals: List<Size>,
  pub readonly board: ProofOnly<Board>,
}
  where players.size <= colors
    and previous.size == players.size
    and (every number, twin in previous { (twin else -1) < number })
    and keys.size == players.size
    and (every number in player_numbers { number < players.size })
    and (every number, key in keys { key.size == players[number].size })
    and (every key in keys {
      every color in key { color < colors }
    })
    and unsorted_count <= colors
    and (every color in rivals { color < colors })
    and every color, twin in previous_colors { (twin else -1) < color }
  claim has_valid_sides(@board, colors)
  claim every player in @players { is_player(@board, colors, player) }
  claim are_previous_twins(@board, colors, @players, @previous)
  claim every color, previous in @previous_colors {
    if previous is some(twin) { are_twins(@board, colors, [color], [twin]) }
  }
  claim every color, number in @player_numbers { @players[number].has(color) }
  claim every number, player in @players { player.has(0) == (number == 0) }
  claim every number, player in @players {
    if @are_like_first[number] {
      are_twins(@board, colors, player, @players[0])
    } else {
      number > 0
    }
  }

pub fn Twins.new(rules: Rules) -> Twins<colors> {
  require rules.teams.size == colors
  claim result.board == rules.board

  (players, previous) = (rules.players(), rules.previous_twins())
  var player_numbers: [Size; colors] = [0; colors]
  var previous_colors: [Size?; colors] = [none; colors], are_some_sides = false
  for color in 0..colors {
    number = players.find_where(player => player.has(color)) else panic("each color has a player")
    player_numbers[color] = number
    twin = previous[number] else continue
    if players[number].size == 1 {
      previous_colors[color] = players[twin][0]
    } else {
      are_some_sides = true
    }
  }

  kinds = ranked_kinds(rules.board.sides)
  keys: List<List<Size>> = players.map(player => {
    if player.size == 1 { [Size(player[0])] } else { kinds.map(kind => Size(player[kind])) }
  })

  (unsorted_count, rivals) = first_sorted(previous, keys, colors)

  // allow(slow-guard): This is checked once, so that reducing can rely on it.
  Twins {
    players,
    previous,
    keys,
    player_numbers,
    are_like_first: like_the_first<colors>(previous, proof_only(players), proof_only(rules.board)),
    previous_colors,
    are_some_sides,
    unsorted_count,
    rivals,
    board: proof_only(rules.board),
  }
}

// Says of each player whether its chain of previous twins ends at player 0.
fn like_the_first<colors>(
  previous: [Size?],
  players: ProofOnly<List<List<Int>>>,
  board: ProofOnly<Board>,
) -> [Bool; colors] {
  require previous.size <= colors
  proved require previous.size == players.size, are_previous_twins(board, colors, players, previous)
  proved require every player in players { is_player(board, colors, player) }
  claim every number, player in players {
    if result[number] { are_twins(board, colors, player, players[0]) } else { number > 0 }
  }

  var found = [false; colors]
  for number, twin in previous {
    proof twins_are_an_equivalence(board, colors, players[number], players[twin else 0], players[0])
    found[number] = if twin is some(earlier) { found[earlier] } else { number == 0 }
  }

  found
}

// Returns the lowest color that has twins, or `color_count` if none has. If its player is sorted by
// that color first, it also returns the color of that kind that each of those twins has.
fn first_sorted(previous: [Size?], keys: [List<Size>], color_count: Size) -> (Size, List<Size>) {
  first = previous.filter_map(twin => twin).min() else return (color_count, [])
  color = keys[first].min() else panic("a player has a color")
  if keys[first][0] != color { return (color, []) }
  var rivals: List<Size> = [color], last = first
  for number, twin in previous {
    if twin == last {
      rivals.push(keys[number][0])
      last = number
    }
  }

  (color, rivals)
}

// Puts the kinds in the order of their lowest colors, which doesn't depend on the order of the
// description. Callers save the representatives that this leads to, so it can't change.
fn ranked_kinds(sides: [List<Int>]) -> List<Size> {
  kinds: List<Size> = List.filled_by(sides.first()?.size else 0, kind => kind)
  kinds.sorted_by(kind => sides.map(side => side[kind]).min() else panic("there's a side"))
}

pub fn Twins.exist(self) -> Bool { @previous.any(twin => twin is not none) }

// Whether this color's player is the first, or may trade places with it.
pub inline fn Twins.can_be_first(self, color: Size) -> Bool {
  require color < colors

  @are_like_first[@player_numbers[color]]
}

// Whether one player's bitboards are greater than its twin's.
pub inline fn Twins.outranks<colors, words>(
  self,
  position: Position<colors, words>,
  player: Size,
  twin: Size,
) -> Bool {
  require player < @players.size, twin < @players.size, @players[player].size == @players[twin].size

  (own, other) = (@keys[player], @keys[twin])
  for at, color in own {
    if position.bits[color] != position.bits[other[at]] {
      return position.bits[color] > position.bits[other[at]]
    }
  }

  false
}

// Whether two players have the same bitboards, kind for kind.
pub fn Twins.stand_alike<colors, words>(
  self,
  position: Position<colors, words>,
  a: Size,
  b: Size,
) -> Bool {
  require a < @players.size, b < @players.size
  claim if result and are_twins(@board, colors, @players[a], @players[b]) {
    @are_alike(position, a, b)
  }

  every kind, color in @players[a] { position.bits[color] == position.bits[@players[b][kind]] }
}

pub spec fn Twins.are_alike<colors, words>(
  self,
  position: Position<colors, words>,
  a: Int,
  b: Int,
) -> Bool {
  0 <= a < @players.size
    and 0 <= b < @players.size
    and are_alike(@board, position, @players[a], @players[b])
}

// Returns what a color becomes if these two players trade places.
pub inline fn Twins.traded(self, color: Int, a: Size, b: Size) -> Int {
  claim if a < @players.size and b < @players.size and @players[a].size == @players[b].size {
    result == @after_trade(color, a, b)
  }

  if a == b { return color }
  if @players[a].find(color) is some(kind) { return @players[b][kind] }
  if @players[b].find(color) is some(kind) { return @players[a][kind] }
  color
}

pub spec fn Twins.after_trade(self, color: Int, a: Int, b: Int) -> Int {
  traded(color, @players.get(a) else [], @players.get(b) else [])
}
