// Translates moves, and removes those that a position's own symmetry makes equivalent.

part of symmetry

// Returns where a transform sends a cell, which has to be on the board.
pub fn Symmetries.apply_to_cell(self, transform: Transform<colors>, cell: Int) -> Size {
  require 0 <= cell < @cell_count
  claim result == sent(@renaming(transform).cells, cell)

  @factored.image(transform.shuffle, cell)
}

// Returns what a transform turns a color into.
pub fn Symmetries.apply_to_color(self, transform: Transform<colors>, color: Int) -> Size {
  require 0 <= color < colors
  claim never panics
  claim result == sent(@renaming(transform).colors, color)

  proof inverse_undoes(transform.origins)
  prove transform.origins[inverse_of(transform.origins)[color]] == color
  transform.origins.find(u32(color)) else panic("a transform loses no color")
}

// Translates a move in the original position into the same move in the transformed one.
pub inline fn Symmetries.apply_to_move(self, transform: Transform<colors>, move: Move) -> Move {
  require 0 <= move.color < colors, 0 <= (move.promotion else 0) < colors
  claim never allocates
  claim move.becomes(@renaming(transform), result)

  Move {
    color: @apply_to_color(transform, move.color),
    from: move.from.map(cell => @apply_to_cell(transform, cell)),
    to: move.to.map(cell => @apply_to_cell(transform, cell)),
    promotion: move.promotion.map(color => i32(@apply_to_color(transform, color))),
  }
}

// Translates a move in the transformed position, such as a representative, back to the original.
pub fn Symmetries.restore_move(self, transform: Transform<colors>, move: Move) -> Move {
  require 0 <= move.color < colors, 0 <= (move.promotion else 0) < colors
  claim never allocates
  claim if @allows(transform) { move.becomes(@renaming(transform).inverse(), result) }

  inverse = @factored.inverses[@shuffle_of(transform)]
  proof if @allows(transform) {
    inverse_is_listed(@factored, transform.shuffle, transform.origins)
  }

  Move {
    color: transform.origins[move.color],
    from: move.from.map(cell => @factored.image(inverse, cell)),
    to: move.to.map(cell => @factored.image(inverse, cell)),
    promotion: move.promotion.map(color => i32(transform.origins[color])),
  }
}

// Keeps the first of each set of equivalent moves, in their order. Two moves are equivalent if a
// symmetry that leaves the position as it is turns one into the other. If a mover is named, by any
// of its colors, that symmetry also has to keep it the same player.
// A move whose color, promotion or cell doesn't exist causes a panic. That's checked as the moves
// are compared, since a `require` would take a pass of its own.
pub fn Symmetries.distinct_moves(
  self,
  position: Position<colors, words>,
  moves: [Move],
  mover: Int? = none,
) -> List<Move> {
  spec situation = Situation { position, mover }

  require if mover is some(color) { 0 <= color < colors }

  // No real choice is lost, no move is made up, and none is listed twice.
  claim every move in moves {
    has_choice(@board, situation, result, Choice { situation, move })
  }

  claim every kept in result { moves.has(kept) }
  claim result.all_distinct(kept => kept)

  if @are_ordered_placements(moves) and @is_surely_asymmetric(position) {
    prove every move in moves {
      has_choice(@board, situation, moves, Choice { situation, move })
    } by {
      same_move_is_one_choice(@board, Choice { situation, move })
    }

    return copy moves
  }

  // Every shuffle leaves the empty board as it is, so its routes needn't be listed.
  is_empty = position == Position {}
  (representative, listed) = if is_empty {
    (position, List<Transform<colors>>())
  } else {
    @routes(position)
  }

  routes: [Transform<colors>] = if is_empty { @transforms } else { listed }
  prove every route in routes { @renaming(route).turns(position, representative) } by {
    if is_empty { empty_board_stays_empty(@renaming(route), position) }
  }

  if mover is some(color) {
    (goal, agreeing) = @routes_for_mover(routes, representative, color, proof_only(position))
    return @first_of_each(moves, goal, agreeing, proof_only(situation))
  }

  @first_of_each(
    moves,
    Situation { position: representative, mover: none },
    routes,
    proof_only(situation),
  )
}

// Keeps the routes that agree with the first on what the mover becomes, and says where they end.
fn Symmetries.routes_for_mover(
  self,
  routes: [Transform<colors>],
  representative: Position<colors, words>,
  mover: Int,
  position: ProofOnly<Position<colors, words>>,
) -> (Situation<colors, words>, List<Transform<colors>>) {
  spec situation = Situation { position, mover }

  require 0 <= mover < colors
  proved require every route in routes {
    @leads_to(position, Reduced { representative, transform: route })
  }

  claim @are_routes(result.1, situation, result.0)

  // A route that takes the mover to an equal twin still counts, once the two have traded places.
  // It's the first of them that's chosen, as `StandIns` needs.
  arrival = @apply_to_color(@to_first_equal(routes[0], representative, mover, position), mover)
  goal = Situation { position: representative, mover: arrival }
  var agreeing = List<Transform<colors>>()
  for route in routes {
    invariant @are_routes(agreeing, situation, goal)

    longer = @to_first_equal(route, representative, mover, position)
    if @apply_to_color(longer, mover) == arrival { agreeing.push(longer) }
  }

  (goal, agreeing)
}

// Follows a route with the trade that takes the mover on to the first twin that stands as it does.
fn Symmetries.to_first_equal(
  self,
  route: Transform<colors>,
  representative: Position<colors, words>,
  mover: Int,
  position: ProofOnly<Position<colors, words>>,
) -> Transform<colors> {
  spec source = Source { shuffle: route.shuffle, position }

  require 0 <= mover < colors
  proved require @leads_to(position, Reduced { representative, transform: route })
  claim @leads_to(position, Reduced { representative, transform: result })

  player = @twins.player_numbers[@apply_to_color(route, mover)]
  first = @twins.first_equal(representative, player)
  if first == player { return route }

  var image = representative, origins = route.origins
  @trade_twins(edit image, edit origins, player, first, proof_only(source))
  proof trading_equals(@board, representative, image, @twins.players[player], @twins.players[first])
  Transform { shuffle: route.shuffle, origins }
}

// The goal is the representative, with any mover as the routes leave it, and the moves are compared
// as they'd be played there. The routes differ by the situation's own symmetries, so together they
// give all of a move's equals.
fn Symmetries.first_of_each(
  self,
  moves: [Move],
  goal: Situation<colors, words>,
  routes: [Transform<colors>],
  situation: ProofOnly<Situation<colors, words>>,
) -> List<Move> {
  proved require @are_routes(routes, situation, goal)
  claim every move in moves {
    has_choice(@board, situation, result, Choice { situation, move })
  }

  claim every kept in result { moves.has(kept) }
  claim result.all_distinct(kept => kept)

  stand_ins = StandIns.new(@twins, goal)
  var seen = MoveSet<colors, words>.new(), kept = List<Move>()
  kept.reserve(moves.size)
  for done, move in moves {
    invariant seen.is_covered_by(kept, @board, situation, goal)
    invariant every earlier in moves[..done] {
      has_choice(@board, situation, kept, Choice { situation, move: earlier })
    }

    invariant every earlier in kept { moves.has(earlier) }
    invariant kept.all_distinct(earlier => earlier)
    invariant every earlier in kept {
      routes.size > 0 and seen.has(@form_of(earlier, routes[0], stand_ins))
    }

    if not 0 <= move.color < colors { panic("a move's color has to exist") }

    // The first call is built with no code for promotions, which would slow its loop by a third.
    is_new = if move.promotion is none {
      @add_forms(edit seen, Move { ..move, promotion: none }, routes, stand_ins, situation)
    } else {
      @add_forms(edit seen, move, routes, stand_ins, situation)
    }

    if is_new {
      proof same_move_is_one_choice(@board, Choice { situation, move })
      proof keeping_another(@board, situation, kept, move)
      kept.push(move)
    } else {
      proof having_its_form(
        @board,
        kept,
        Choice { situation, move },
        Choice { situation: goal, move: @form_of(move, routes[0], stand_ins) },
      )
    }
  }

  kept
}

// Adds a move's form at the end of each route, and returns whether they're new.
inline fn Symmetries.add_forms(
  self,
  edit seen: MoveSet<colors, words>,
  move: Move,
  routes: [Transform<colors>],
  stand_ins: StandIns<colors, words>,
  situation: ProofOnly<Situation<colors, words>>,
) -> Bool {
  spec choice = Choice { situation, move }

  proved require @are_routes(routes, situation, stand_ins.goal), stand_ins.twins.board == @board
  claim routes.size > 0 and seen.has(@form_of(move, routes[0], stand_ins))
  claim result == not (old seen).has(@form_of(move, routes[0], stand_ins))
  claim choice.is_same_as(
    Choice { situation: stand_ins.goal, move: @form_of(move, routes[0], stand_ins) },
    @board,
  )
  claim seen.has_grown_from(old seen, @board, choice, stand_ins.goal)
  claim result or every other: Move { seen.has(other) == (old seen).has(other) }

  first = @form_of(move, routes[0], stand_ins)
  if not seen.add(first) { return false }
  for route in routes[1..] {
    invariant seen.has(first) and seen.has_grown_from(old seen, @board, choice, stand_ins.goal)

    _ = seen.add(@form_of(move, route, stand_ins))
  }

  true
}

// Returns the move as it's played at the end of a route, by its player's stand-in.
inline fn Symmetries.form_of(
  self,
  move: Move,
  route: Transform<colors>,
  stand_ins: StandIns<colors, words>,
) -> Move {
  claim every situation: Situation<colors, words> {
    if @are_routes([route], situation, stand_ins.goal) and stand_ins.twins.board == @board {
      Choice { situation, move }.is_same_as(
        Choice { situation: stand_ins.goal, move: result },
        @board,
      )
    }
  } by {
    image = Choice { situation: stand_ins.goal, move: @apply_to_move(route, move) }
    prove Choice { situation, move }.becomes(@board, @renaming(route), image)
    one_step_after_another(@board, Choice { situation, move }, image, Choice {
      ..image,
      move: result,
    })
  }

  stand_ins.form_of(@apply_to_move(route, move))
}

// Whether each transform is allowed, and takes both the position and any mover to the goal's.
spec fn Symmetries.are_routes(
  self,
  routes: [Transform<colors>],
  situation: Situation<colors, words>,
  goal: Situation<colors, words>,
) -> Bool {
  every route in routes { @allows(route) and situation.becomes(@renaming(route), goal) }
}

// Whether the moves place one color on cells of the board in rising order, as most solvers list
// them. Such a list has no repeats.
fn Symmetries.are_ordered_placements(self, moves: [Move]) -> Bool {
  claim if result { moves.all_distinct(move => move) }

  color = moves.first()?.color else return true
  var previous = -1, at = 0

  // Four at a time share the cost of the loop.
  while at + 4 <= moves.size {
    invariant 0 <= at <= moves.size and are_different_up_to(moves[..at], previous)

    four = moves[at..at + 4]
    previous = placed_after(four[0], color, previous) else return false
    previous = placed_after(four[1], color, previous) else return false
    previous = placed_after(four[2], color, previous) else return false
    previous = placed_after(four[3], color, previous) else return false
    at += 4
  }

  for done, move in moves[at..] {
    invariant are_different_up_to(moves[..at + done], previous)

    previous = placed_after(move, color, previous) else return false
  }

  0 <= color < colors and previous < @cell_count
}

spec fn are_different_up_to(moves: [Move], last_cell: Int) -> Bool {
  moves.all_distinct(move => move)
    and every move in moves { move.to is some(cell) and cell <= last_cell }
}

// Returns the move's cell, if it's a plain placement of this color on a cell after `previous`.
inline fn placed_after(move: Move, color: Int, previous: Int) -> Int? {
  if move.color == color
      and move.from is none
      and move.promotion is none
      and move.to is some(cell)
      and cell > previous {
    return cell
  }

  none
}

// Is true only if no symmetry leaves the position as it is while it moves a cell. Any that did
// would give a second shuffle the least fingerprint.
simd fn Symmetries.is_surely_asymmetric(self, position: Position<colors, words>) -> Bool {
  @fingerprints.only_finalist(position) is not none
}
