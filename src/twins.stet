// Twins are players that may trade places while no cell moves. The search leaves those trades out,
// so they're made as a position or a move is reduced.

import ./allowed { are_one_player, are_twins, is_player, twins_are_an_equivalence }
import ./board { Board, has_valid_sides }
import ./move { are_alike, being_alike_is_transitive }
import ./permutations { traded }
import ./position { Position }
import ./rules { Rules, are_previous_twins }

// A player is a side, or a color that's in no side, and its number is its lowest color.
pub type Twins<colors> {
  // These have each color's player, as a list of colors and as a number.
  pub readonly players: List<List<Int>>,
  pub readonly player_numbers: [Size; colors],
  // Has each player's nearest twin among those before it.
  pub readonly previous: [Size?; colors],
  // Is false if no player has a twin.
  pub readonly exist: Bool,
  // Has the players of several colors that have a previous twin, in order.
  pub readonly later_sides: List<Size>,
  // Says of each player whether it's player 0 or one of its twins.
  are_like_first: [Bool; colors],
  // Has the kinds of piece, in the order that sides are compared by.
  kinds: List<Size>,
  pub readonly board: ProofOnly<Board>,
}
  where players.size == colors
    and (every player in players { player.size == 1 or player.size == kinds.size })
    and (every player in players {
      every color in player { 0 <= color < colors }
    })
    and (every number in player_numbers { number < colors })
    and (every number, twin in previous { (twin else -1) < number })
    and (every number in later_sides { number < colors and players[number].size > 1 })
    and every kind in kinds { kind < kinds.size }
  claim has_valid_sides(@board, colors)
  claim every color, player in @players { is_player(@board, colors, player) and player.has(color) }
  claim are_previous_twins(@board, colors, @players, @previous)
  claim every color, number in @player_numbers {
    @players[number].has(color) and @players[number].has(0) == (number == 0)
  }
  claim every number, player in @players {
    if @are_like_first[number] {
      are_twins(@board, colors, player, @players[0])
    } else {
      number > 0
    }
  }

pub fn Twins.new(rules: Rules) -> Twins<colors> {
  require rules.teams.size == colors
  claim result.board == rules.board

  (players, twins) = (rules.players(), rules.previous_twins())
  var player_numbers: [Size; colors] = [0; colors], previous: [Size?; colors] = [none; colors]
  var later_sides = List<Size>()
  for color in 0..colors {
    // A player is first listed at its lowest color.
    player_numbers[color] =
      players.find_where(player => player.has(color)) else panic("each color has a player")
    previous[color] = twins[color]
    if twins[color] is not none and players[color].size > 1 { later_sides.push(color) }
  }

  // allow(slow-guard): This is checked once, so that reducing can rely on it.
  Twins {
    players,
    player_numbers,
    previous,
    exist: twins.any(twin => twin is not none),
    later_sides,
    are_like_first: like_the_first<colors>(previous, proof_only(players), proof_only(rules.board)),
    kinds: ranked_kinds(rules.board.sides),
    board: proof_only(rules.board),
  }
}

// Says of each player whether its chain of previous twins ends at player 0.
fn like_the_first<colors>(
  previous: [Size?],
  players: ProofOnly<List<List<Int>>>,
  board: ProofOnly<Board>,
) -> [Bool; colors] {
  require previous.size <= colors
  proved require previous.size == players.size, are_previous_twins(board, colors, players, previous)
  proved require every player in players { is_player(board, colors, player) }
  claim every number, player in players {
    if result[number] { are_twins(board, colors, player, players[0]) } else { number > 0 }
  }

  var found = [false; colors]
  for number, twin in previous {
    proof twins_are_an_equivalence(board, colors, players[number], players[twin else 0], players[0])
    found[number] = if twin is some(earlier) { found[earlier] } else { number == 0 }
  }

  found
}

// Puts the kinds in the order of their lowest colors, which doesn't depend on the order of the
// description. Callers save the representatives that this leads to, so it can't change.
fn ranked_kinds(sides: [List<Int>]) -> List<Size> {
  kinds: List<Size> = List.filled_by(sides.first()?.size else 0, kind => kind)
  kinds.sorted_by(kind => sides.map(side => side[kind]).min() else panic("there's a side"))
}

// Whether this color's player is the first, or may trade places with it.
pub inline fn Twins.can_be_first(self, color: Size) -> Bool {
  require color < colors
  claim if are_one_player(@board, color, 0) { result }

  @are_like_first[@player_numbers[color]]
}

pub spec fn Twins.may_trade(self, a: Int, b: Int) -> Bool {
  0 <= a < colors and 0 <= b < colors and are_twins(@board, colors, @players[a], @players[b])
}

// Returns the color that a player is compared by first.
pub fn Twins.leading_color(self, player: Size) -> Size {
  require player < colors

  own = @players[player]
  if own.size == 1 { own[0] } else { own[@kinds[0]] }
}

// Whether the bitboards of a player of several colors are greater than its twin's.
pub inline fn Twins.outranks<colors, words>(
  self,
  position: Position<colors, words>,
  player: Size,
  twin: Size,
) -> Bool {
  require player < colors, twin < colors

  (own, other) = (@players[player], @players[twin])
  for kind in @kinds {
    (ours, theirs) = (position.bits[own[kind]], position.bits[other[kind]])
    if ours != theirs { return ours > theirs }
  }

  false
}

// Whether two players have the same bitboards, kind for kind.
pub fn Twins.stand_alike<colors, words>(
  self,
  position: Position<colors, words>,
  a: Size,
  b: Size,
) -> Bool {
  require a < @players.size, b < @players.size
  claim if result and are_twins(@board, colors, @players[a], @players[b]) {
    @are_alike(position, a, b)
  }

  every kind, color in @players[a] { position.bits[color] == position.bits[@players[b][kind]] }
}

// Returns the first twin that stands on the same cells as this player, which may be itself. The
// position's twins have to be sorted, which puts the equal ones next to each other.
pub fn Twins.first_equal<colors, words>(
  self,
  position: Position<colors, words>,
  player: Size,
) -> Size {
  require player < colors
  claim result == player or @are_alike(position, player, result)

  var first = player
  while @previous[first] is some(twin) and @stand_alike(position, first, twin) {
    invariant first == player or @are_alike(position, player, first)
    decreases first

    proof if first != player {
      being_alike_is_transitive(@board, position, @players[player], @players[first], @players[twin])
    }

    first = twin
  }

  first
}

pub spec fn Twins.are_alike<colors, words>(
  self,
  position: Position<colors, words>,
  a: Int,
  b: Int,
) -> Bool {
  0 <= a < @players.size
    and 0 <= b < @players.size
    and are_alike(@board, position, @players[a], @players[b])
}

// Returns what a color becomes if these two players trade places.
pub inline fn Twins.traded(self, color: Int, a: Size, b: Size) -> Int {
  require a < colors, b < colors
  claim if @players[a].size == @players[b].size { result == @after_trade(color, a, b) }

  if a == b { return color }
  if @players[a].find(color) is some(kind) { return @players[b][kind] }
  if @players[b].find(color) is some(kind) { return @players[a][kind] }
  color
}

pub spec fn Twins.after_trade(self, color: Int, a: Int, b: Int) -> Int {
  traded(color, @players.get(a) else [], @players.get(b) else [])
}
