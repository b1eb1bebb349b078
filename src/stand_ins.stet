// Gives one form to the moves that trades of equal twins turn into one another.

part proofs/stand_ins

import ./allowed { twins_are_an_equivalence }
import ./move {
  Choice, Move, Situation, being_alike_is_transitive, one_step_after_another,
  trading_keeps_the_choice,
}
import ./permutations { traded }
import ./twins { Twins }

// Twins that stand on the same cells, as two that haven't played yet do, can trade places without
// changing the position. So the first of them stands in for the rest. This has each player's
// stand-in, and what that makes of each color. A mover that's named is like nobody else.
pub type StandIns<colors, words> {
  pub readonly twins: read Twins<colors>,
  of_players: [Size; colors],
  of_colors: [Size; colors],
  pub readonly goal: ProofOnly<Situation<colors, words>>,
}
  claim every number in 0..@twins.players.size {
    may_stand_in(@twins, @goal, number, @of_players[number])
  }
  claim every color, number in @twins.player_numbers {
    @of_colors[color] == @twins.after_trade(color, number, @of_players[number])
  }

// A representative's twins are sorted, which puts the equal ones next to each other. Those after
// the mover get a new stand-in, so it should be the first of its equals.
pub fn StandIns.new(
  twins: Twins<colors>,
  goal: Situation<colors, words>,
) -> StandIns<colors, words> {
  claim identical(result.twins, twins) and result.goal == goal

  representative = goal.position
  var of_players: [Size; colors] = [0; colors], of_colors: [Size; colors] = [0; colors]
  for number, previous in twins.previous {
    invariant every other in 0..number { may_stand_in(twins, goal, other, of_players[other]) }

    if previous is some(twin)
        and twins.stand_alike(representative, number, twin)
        and waits(twins.players[number], goal.mover)
        and waits(twins.players[twin], goal.mover) {
      proof being_alike_is_transitive(
        twins.board,
        representative,
        twins.players[number],
        twins.players[twin],
        twins.players[of_players[twin]],
      )
      of_players[number] = of_players[twin]
    } else {
      spec player = twins.players[number]
      proof twins_are_an_equivalence(twins.board, colors, player, player, player)
      of_players[number] = number
    }
  }

  for color, number in twins.player_numbers {
    of_colors[color] = twins.traded(color, number, of_players[number])
  }

  StandIns { twins, of_players, of_colors, goal: proof_only(goal) }
}

// Whether a player isn't the mover.
inline fn waits(player: [Int], mover: Int?) -> Bool {
  color = mover else return true
  not player.has(color)
}

spec fn may_stand_in<colors, words>(
  twins: Twins<colors>,
  situation: Situation<colors, words>,
  a: Int,
  b: Int,
) -> Bool {
  twins.are_alike(situation.position, a, b)
    and (a == b
      or waits(twins.players[a], situation.mover) and waits(twins.players[b], situation.mover))
}

pub spec fn StandIns.are_one_choice(self, move: Move, other: Move) -> Bool {
  Choice { situation: @goal, move }.is_same_as(
    Choice { situation: @goal, move: other },
    @twins.board,
  )
}

// Returns the move as its player's stand-in would make it. Moves that trades of equal twins turn
// into one another all give the same one.
pub inline fn StandIns.form_of(self, move: Move) -> Move {
  require 0 <= move.color < colors
  claim if @twins.board.cell_count <= 64 * words { @are_one_choice(move, result) }

  var promotion: i32? = none
  if move.promotion is some(color) and color != move.color {
    promotion = @promotion_of(move.color, color)
  }

  form = Move { color: @of_colors[move.color], from: move.from, to: move.to, promotion }
  proof if @twins.board.cell_count <= 64 * words { form_is_the_same_choice(self, move, form) }
  form
}

// A piece may become another player's. That player has a stand-in too, but it can't be that of
// the piece's own, since joining a twin isn't the same choice as staying with one's own side.
fn StandIns.promotion_of(self, color: Int, promotion: Int) -> i32 {
  require 0 <= color < colors
  claim @may_end_as(color, promotion, result)

  (player, stand_in) = (@twins.player_numbers[color], @of_colors[color])
  arrival = @twins.traded(promotion, player, @of_players[player])
  owner = @twins.player_numbers[arrival]
  if @twins.players[owner].has(stand_in) { return i32(arrival) }
  for other in 0..owner {
    if @of_players[other] == @of_players[owner] and not @twins.players[other].has(stand_in) {
      return i32(@twins.traded(arrival, owner, other))
    }
  }

  i32(arrival)
}
