// Why a move is the same choice as the one that its stand-ins make.

part of stand_ins

// The arrival's color once the piece's player has traded places with its stand-in.
spec fn StandIns.after_first_trade(self, color: Int, arrival: Int) -> Int {
  player = @twins.player_numbers.get(color) else 0
  @twins.after_trade(arrival, player, @of_players.get(player) else 0)
}

// After that, two more players with one stand-in may trade places, if that player stays as it is.
spec fn StandIns.may_end_as(self, color: Int, arrival: Int, last: Int) -> Bool {
  opaque

  middle = @after_first_trade(color, arrival)
  stand_in = @of_colors.get(color) else 0
  last == middle
    or 0 <= middle < colors and any a in 0..@twins.players.size {
      any b in 0..@twins.players.size {
        @of_players[a] == @of_players[b]
          and last == @twins.after_trade(middle, a, b)
          and stand_in == @twins.after_trade(stand_in, a, b)
      }
    }
}

proof fn form_is_the_same_choice<colors, words>(
  stand_ins: StandIns<colors, words>,
  move: Move,
  form: Move,
) {
  require stand_ins.twins.board.cell_count <= 64 * words, 0 <= move.color < colors
  require form.color == stand_ins.of_colors[move.color], form.from == move.from, form.to == move.to
  require stand_ins.may_end_as(move.color, move.arrival(), form.arrival())
  claim stand_ins.are_one_choice(move, form)

  (board, players) = (stand_ins.twins.board, stand_ins.twins.players)
  situation = stand_ins.goal
  player = stand_ins.twins.player_numbers[move.color]
  (own, first) = (players[player], players[stand_ins.of_players[player]])
  arrival = stand_ins.after_first_trade(move.color, move.arrival())
  if form.arrival() == arrival {
    trading_keeps_the_choice(board, situation, own, first, move, form)
  } else {
    middle = Move { ..form, promotion: i32(arrival) }
    trading_keeps_the_choice(board, situation, own, first, move, middle)
    prove every a in 0..players.size {
      every b in 0..players.size {
        if stand_ins.of_players[a] == stand_ins.of_players[b]
            and form.arrival() == traded(arrival, players[a], players[b])
            and form.color == traded(form.color, players[a], players[b]) {
          stand_ins.are_one_choice(middle, form)
        }
      }
    } by {
      shared = players[stand_ins.of_players[a]]
      twins_are_an_equivalence(board, colors, players[b], shared, shared)
      twins_are_an_equivalence(board, colors, players[a], shared, players[b])
      trading_keeps_the_choice(board, situation, players[a], players[b], middle, form)
    }

    one_step_after_another(
      board,
      Choice { situation, move },
      Choice { situation, move: middle },
      Choice { situation, move: form },
    )
  }
}
