// Twins are players that may trade places while no cell moves. The search leaves those trades out,
// so they're made as a position or a move is reduced.

import ./allowed { are_twins, is_player, twins_are_an_equivalence }
import ./board { Board }
import ./move { Move, are_alike }
import ./permutations { traded }
import ./position { Position }
import ./rules { Rules, are_previous_twins }

pub type Twins<colors> {
  // Has each player's colors. A player is a side, or a color that's in no side.
  pub readonly players: List<List<Int>>,
  // Has each player's nearest twin among those before it.
  pub readonly previous: List<Size?>,
  // Has each player's colors again, in the order that they're compared.
  keys: List<List<Size>>,
  // Says which player each color belongs to.
  player_numbers: [Size; colors],
  // Says what `previous` does, by color, for the players that have only one.
  pub readonly previous_colors: [Size?; colors],
  // Is true if some twins have several colors.
  pub readonly are_some_sides: Bool,
}
  where players.size <= colors
    and previous.size == players.size
    and keys.size == players.size
    and (every number, key in keys { key.size == players[number].size })
    and (every key in keys {
      every color in key { color < colors }
    })
    and every color, twin in previous_colors { (twin else -1) < color }

pub spec fn Twins.are_of(self, board: Board) -> Bool {
  (every player in @players { is_player(board, colors, player) })
    and are_previous_twins(board, colors, @players, @previous)
    and every color, previous in @previous_colors {
      if previous is some(twin) { are_twins(board, colors, [color], [twin]) }
    }
}

pub fn Twins.new(rules: Rules) -> Twins<colors> {
  require rules.teams.size == colors
  claim result.are_of(rules.board)

  (players, previous) = (rules.players(), rules.previous_twins())
  var player_numbers: [Size; colors] = [0; colors]
  var previous_colors: [Size?; colors] = [none; colors], are_some_sides = false
  for number, player in players {
    for color in player { player_numbers[color] = number }
    twin = previous[number] else continue
    if player.size == 1 {
      previous_colors[player[0]] = players[twin][0]
    } else {
      are_some_sides = true
    }
  }

  kinds = ranked_kinds(rules.board.sides)
  keys: List<List<Size>> = players.map(player => {
    if player.size == 1 { [Size(player[0])] } else { kinds.map(kind => Size(player[kind])) }
  })

  // allow(slow-guard): This is checked once, so that reducing can rely on it.
  Twins { players, previous, keys, player_numbers, previous_colors, are_some_sides }
}

// Puts the kinds in the order of their lowest colors, which doesn't depend on the order of the
// description. Callers save the representatives that this leads to, so it can't change.
fn ranked_kinds(sides: [List<Int>]) -> List<Size> {
  kinds: List<Size> = List.filled_by(sides.first()?.size else 0, kind => kind)
  kinds.sorted_by(kind => sides.map(side => side[kind]).min() else panic("there's a side"))
}

pub fn Twins.exist(self) -> Bool { @previous.any(twin => twin is not none) }

// Whether one player's bitboards are greater than its twin's.
pub inline fn Twins.outranks<colors, words>(
  self,
  position: Position<colors, words>,
  player: Size,
  twin: Size,
) -> Bool {
  require player < @players.size, twin < @players.size, @players[player].size == @players[twin].size

  (own, other) = (@keys[player], @keys[twin])
  for at, color in own {
    if position.bits[color] != position.bits[other[at]] {
      return position.bits[color] > position.bits[other[at]]
    }
  }

  false
}

// Twins that stand on the same cells, as two that haven't played yet do, can trade places without
// changing the position. So the first of them stands in for the rest. This returns each player's
// stand-in. A representative's twins are sorted, which puts the equal ones next to each other.
pub fn Twins.stand_ins<colors, words>(
  self,
  representative: Position<colors, words>,
) -> [Size; colors] {
  var stand_ins: [Size; colors] = [0; colors]
  for number, previous in @previous {
    stand_ins[number] = match previous {
      some(twin) if @stand_alike(representative, number, twin) => stand_ins[twin]
      else => number
    }
  }

  stand_ins
}

fn Twins.stand_alike<colors, words>(
  self,
  position: Position<colors, words>,
  a: Size,
  b: Size,
) -> Bool {
  every kind, color in @players[a] { position.bits[color] == position.bits[@players[b][kind]] }
}

// Returns the move as its player's stand-in would make it. Moves that trades of equal twins turn
// into one another all give the same one.
pub inline fn Twins.by_stand_in(self, move: Move, stand_ins: [Size; colors]) -> Move {
  mover = @player_numbers[move.color]
  form = @after_trade(move, mover, stand_ins[mover])
  if form.promotion is none or form.promotion == form.color {
    return Move { ..form, promotion: none }
  }

  @promoting_to_stand_in(form, stand_ins)
}

// A piece may become another player's. That player has a stand-in too, but it can't be the mover,
// since joining a twin isn't the same choice as staying with one's own side.
fn Twins.promoting_to_stand_in(self, move: Move, stand_ins: [Size; colors]) -> Move {
  (mover, owner) = (@player_numbers[move.color], @player_numbers[move.promotion else move.color])
  if owner == mover { return move }
  for other in 0..owner {
    if other != mover and stand_ins[other] == stand_ins[owner] {
      return @after_trade(move, owner, other)
    }
  }

  move
}

inline fn Twins.after_trade(self, move: Move, a: Size, b: Size) -> Move {
  if a == b { return move }
  Move {
    ..move,
    color: @traded(move.color, a, b),
    promotion: move.promotion.map(color => @traded(color, a, b)),
  }
}

fn Twins.traded(self, color: Int, a: Size, b: Size) -> Int {
  if @players[a].find(color) is some(kind) { return @players[b][kind] }
  if @players[b].find(color) is some(kind) { return @players[a][kind] }
  color
}
