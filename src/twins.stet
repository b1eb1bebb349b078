// Twins are players that may trade places while no cell moves. The search leaves those trades out,
// so they're made as a position or a move is reduced.

import ./allowed { are_twins, is_player, twins_are_an_equivalence }
import ./board { Board }
import ./move { Move, are_alike }
import ./permutations { traded }
import ./position { Position }
import ./rules { Rules, are_previous_twins }

pub type Twins<colors> {
  // Has each player's colors. A player is a side, or a color that's in no side.
  pub readonly players: List<List<Int>>,
  // Has each player's nearest twin among those before it.
  pub readonly previous: List<Size?>,
  // Has each player's colors again, in the order that they're compared.
  keys: List<List<Size>>,
  // Says which player each color belongs to.
  player_numbers: [Size; colors],
  // Says what `previous` does, by color, for the players that have only one.
  pub readonly previous_colors: [Size?; colors],
  // Is true if some twins have several colors.
  pub readonly are_some_sides: Bool,
}
  where players.size <= colors
    and previous.size == players.size
    and keys.size == players.size
    and (every number in player_numbers { number < players.size })
    and (every number, key in keys { key.size == players[number].size })
    and (every key in keys {
      every color in key { color < colors }
    })
    and every color, twin in previous_colors { (twin else -1) < color }

pub spec fn Twins.are_of(self, board: Board) -> Bool {
  (every player in @players { is_player(board, colors, player) })
    and are_previous_twins(board, colors, @players, @previous)
    and every color, previous in @previous_colors {
      if previous is some(twin) { are_twins(board, colors, [color], [twin]) }
    }
}

pub fn Twins.new(rules: Rules) -> Twins<colors> {
  require rules.teams.size == colors
  claim result.are_of(rules.board)

  (players, previous) = (rules.players(), rules.previous_twins())
  var player_numbers: [Size; colors] = [0; colors]
  var previous_colors: [Size?; colors] = [none; colors], are_some_sides = false
  for color in 0..colors {
    number = players.find_where(player => player.has(color)) else panic("each color has a player")
    player_numbers[color] = number
    twin = previous[number] else continue
    if players[number].size == 1 {
      previous_colors[color] = players[twin][0]
    } else {
      are_some_sides = true
    }
  }

  kinds = ranked_kinds(rules.board.sides)
  keys: List<List<Size>> = players.map(player => {
    if player.size == 1 { [Size(player[0])] } else { kinds.map(kind => Size(player[kind])) }
  })

  // allow(slow-guard): This is checked once, so that reducing can rely on it.
  Twins { players, previous, keys, player_numbers, previous_colors, are_some_sides }
}

// Puts the kinds in the order of their lowest colors, which doesn't depend on the order of the
// description. Callers save the representatives that this leads to, so it can't change.
fn ranked_kinds(sides: [List<Int>]) -> List<Size> {
  kinds: List<Size> = List.filled_by(sides.first()?.size else 0, kind => kind)
  kinds.sorted_by(kind => sides.map(side => side[kind]).min() else panic("there's a side"))
}

pub fn Twins.exist(self) -> Bool { @previous.any(twin => twin is not none) }

// Whether one player's bitboards are greater than its twin's.
pub inline fn Twins.outranks<colors, words>(
  self,
  position: Position<colors, words>,
  player: Size,
  twin: Size,
) -> Bool {
  require player < @players.size, twin < @players.size, @players[player].size == @players[twin].size

  (own, other) = (@keys[player], @keys[twin])
  for at, color in own {
    if position.bits[color] != position.bits[other[at]] {
      return position.bits[color] > position.bits[other[at]]
    }
  }

  false
}

// Twins that stand on the same cells, as two that haven't played yet do, can trade places without
// changing the position. So the first of them stands in for the rest. This has each player's
// stand-in, and what that makes of each color.
pub type StandIns<colors> { of_players: [Size; colors], of_colors: [Size; colors] }

// A representative's twins are sorted, which puts the equal ones next to each other.
pub fn Twins.stand_ins<colors, words>(
  self,
  representative: Position<colors, words>,
) -> StandIns<colors> {
  var of_players: [Size; colors] = [0; colors], of_colors: [Size; colors] = [0; colors]
  for number, previous in @previous {
    of_players[number] = match previous {
      some(twin) if @stand_alike(representative, number, twin) => of_players[twin]
      else => number
    }
  }

  for color, player in @player_numbers {
    of_colors[color] = @traded(color, player, of_players[player])
  }

  StandIns { of_players, of_colors }
}

fn Twins.stand_alike<colors, words>(
  self,
  position: Position<colors, words>,
  a: Size,
  b: Size,
) -> Bool {
  require a < @players.size, b < @players.size

  every kind, color in @players[a] { position.bits[color] == position.bits[@players[b][kind]] }
}

// Returns the move as its player's stand-in would make it. Moves that trades of equal twins turn
// into one another all give the same one.
pub inline fn Twins.by_stand_in(self, move: Move, stand_ins: StandIns<colors>) -> Move {
  require 0 <= move.color < colors

  var promotion: i32? = none
  if move.promotion is some(color) and color != move.color {
    promotion = i32(@promotion_by_stand_in(move.color, color, stand_ins))
  }

  Move { color: stand_ins.of_colors[move.color], from: move.from, to: move.to, promotion }
}

// A piece may become another player's. That player has a stand-in too, but it can't be the mover's,
// since joining a twin isn't the same choice as staying with one's own side.
fn Twins.promotion_by_stand_in(
  self,
  color: Int,
  promotion: Int,
  stand_ins: StandIns<colors>,
) -> Int {
  require 0 <= color < colors

  firsts = stand_ins.of_players
  mover = firsts[@player_numbers[color]]
  arrival = @traded(promotion, @player_numbers[color], mover)
  owner = @player_numbers[arrival]
  if owner == mover { return arrival }
  for other in 0..owner {
    if other != mover and firsts[other] == firsts[owner] { return @traded(arrival, owner, other) }
  }

  arrival
}

inline fn Twins.traded(self, color: Int, a: Size, b: Size) -> Int {
  if a == b { return color }
  if @players[a].find(color) is some(kind) { return @players[b][kind] }
  if @players[b].find(color) is some(kind) { return @players[a][kind] }
  color
}
