// Picks a position's representative, with a mover or without.
//
// A *shuffle* is one of the ways that the board's cells can be rearranged, along with any swap of
// colors that it needs. With a mover, only the shuffles that can put it first *take part*. Those
// are then whittled down:
//
// 1. A *finalist* is a shuffle whose image of the position has the least fingerprint. There's
//    usually just one, and src/fingerprints.stet finds it without applying any.
// 2. A *contender* is a finalist that's still in the running. Among numbered tiles, ties.stet
//    drops the finalists that are sure to lose. That saves time, and changes no answer.
// 3. A *candidate* is what a contender makes of the position, once its twins have been sorted.
//    candidates.stet works it out.
// 4. The representative is the greatest candidate, as `best_candidate` says.
// 5. A *route* is the transform of any candidate that equals the representative. A position that's
//    itself symmetric has several, and moves.stet compares moves by them.
//
// Callers save representatives, so none of this may change which one is picked.

part of symmetry

// With more colors than this, a call costs next to nothing beside working out a candidate, and
// `reduce` would be slow to build with a copy of its own.
const max_inline_colors = 32

// No symmetry of the board turns this color's player into the first player.
pub data NeverFirst { mover: Int }

NeverFirst is Shown {
  fn text(self) -> Text { "no symmetry turns color {@mover} into the first player" }
}

// Returns the one position that stands for this one and all that are symmetric to it, and the
// transform that leads there. For a representative, that transform changes nothing.
pub simd fn Symmetries.reduce(self, position: Position<colors, words>) -> Reduced<colors, words> {
  claim never allocates
  claim never panics
  claim terminates
  claim @leads_to(position, result)

  // Long rows take too much work to go through them again if there's a tie.
  if @fingerprints is :wide(_) { return @reduce_among_ties(position) }
  shuffle = @fingerprints.only_finalist(position) else return @reduce_among_ties(position)
  if colors > max_inline_colors { return @plain_candidate(shuffle, position) }
  @candidate(shuffle, position, none)
}

// This is `reduce`, for any number of finalists.
simd fn Symmetries.reduce_among_ties(
  self,
  position: Position<colors, words>,
) -> Reduced<colors, words> {
  claim never panics
  claim terminates
  claim @leads_to(position, result)

  // Every game starts from the empty board, where all of the shuffles would tie. The lowest wins.
  if position != Position {} and @best_candidate(position, none, _ => {}) is some(best) {
    return best
  }

  proof doing_nothing_keeps_a_position(@cell_count, @transforms[0].origins, position)
  Reduced { representative: position, transform: @transforms[0] }
}

pub fn Symmetries.representative(
  self,
  position: Position<colors, words>,
) -> Position<colors, words> {
  claim never allocates
  claim are_symmetric(@board, position, result)

  @reduce(position).representative
}

// This is `reduce`, by just those symmetries that turn the mover into the first player, which is
// the one that has color 0. A player is a side, or a color in no side, and any of its colors names
// it. Fails if there's no such symmetry, which doesn't depend on the position.
pub simd fn Symmetries.reduce_for_mover(
  self,
  position: Position<colors, words>,
  mover: Int,
) -> Reduced<colors, words> fails NeverFirst {
  require 0 <= mover < colors
  claim never allocates
  claim never panics
  claim terminates
  claim if succeeds {
    @leads_to(position, result) and @puts_first(result.transform, mover)
  }

  claim if are_one_player(@board, mover, 0) { succeeds }

  if position != Position {} and @best_candidate(position, mover, _ => {}) is some(best) {
    return best
  }

  // Either the board is empty and the lowest shuffle that takes part wins, or none does.
  for shuffle in 0..@transforms.size {
    invariant shuffle == 0 or not are_one_player(@board, mover, 0)

    if @can_put_first(shuffle, mover) { return @movers_candidate(shuffle, position, mover) }
  }

  fail NeverFirst { mover }
}

// Returns the representative, and a route for each shuffle that can take the position there.
simd fn Symmetries.routes(
  self,
  position: Position<colors, words>,
) -> (Position<colors, words>, List<Transform<colors>>) {
  claim every route in result.1 {
    @leads_to(position, Reduced { representative: result.0, transform: route })
  }

  var representative = position, routes = List<Transform<colors>>()
  _ = @best_candidate(position, none, leader => {
    invariant every route in routes {
      @leads_to(position, Reduced { representative, transform: route })
    }

    if leader.representative != representative {
      representative = leader.representative
      routes.clear()
    }

    routes.push(leader.transform)
  })

  (representative, routes)
}

// This is the rule that picks a representative. The greatest candidate wins, and of those that are
// equal, the one with the lowest shuffle. So a representative gets shuffle 0.
//
// It calls `on_lead` with each candidate that's as great as any before it. It returns none if no
// shuffle takes part.
inline fn Symmetries.best_candidate(
  self,
  position: Position<colors, words>,
  mover: Int?,
  on_lead: fn(Reduced<colors, words>),
) -> Reduced<colors, words>? {
  proved require if mover is some(color) { 0 <= color < colors }
  claim if result is some(winner) { @is_reduction(position, mover, winner) }

  var best: Reduced<colors, words>? = none
  @each_candidate(position, mover, candidate => {
    // Whichever candidate wins, its transform leads to it.
    invariant if best is some(leader) { @is_reduction(position, mover, leader) }

    if best is some(leader) and leader.representative.bits > candidate.representative.bits {
      return
    }

    on_lead(candidate)
    if best is some(leader)
        and leader.representative == candidate.representative
        and leader.transform.shuffle < candidate.transform.shuffle {
      return
    }

    best = candidate
  })

  best
}

// Calls visit with each contender's candidate, in any order.
inline fn Symmetries.each_candidate(
  self,
  position: Position<colors, words>,
  mover: Int?,
  visit: fn(Reduced<colors, words>),
) {
  proved require if mover is some(color) { 0 <= color < colors }

  if @may_be_tiles(position) {
    var batch: Batch = [0; batch_size]
    if @list_contenders(edit batch, position, mover) is some(count) {
      for shuffle in batch[..count] {
        visit(match mover {
          some(color) => @movers_candidate(shuffle, position, color)
          none => @plain_candidate(shuffle, position)
        })
      }

      return
    }
  }

  // No finalist has been dropped, so they're all contenders.
  match mover {
    some(color) => @fingerprints.each_finalist_among(
      position,
      shuffle => @can_put_first(shuffle, color),
      shuffle => visit(@movers_candidate(shuffle, position, color)),
    )
    none =>
      @fingerprints.each_finalist(position, shuffle => visit(@plain_candidate(shuffle, position)))
  }
}

// With a mover, only the shuffles that can put it first take part.
spec fn Symmetries.takes_part(self, shuffle: Size, mover: Int?) -> Bool {
  shuffle < @transforms.size and match mover {
    some(color) => 0 <= color < colors and @can_put_first(shuffle, color)
    none => true
  }
}

// Whether a shuffle turns the mover into the first player, or into one of its twins.
inline fn Symmetries.can_put_first(self, shuffle: Size, mover: Int) -> Bool {
  proved require shuffle < @transforms.size, 0 <= mover < colors
  claim never panics
  claim if shuffle == 0 and are_one_player(@board, mover, 0) { result }

  @twins.can_be_first(@apply_to_color(@transforms[shuffle], mover))
}

// The transform is allowed, and turns the position into the representative.
pub spec fn Symmetries.leads_to(
  self,
  position: Position<colors, words>,
  reduced: Reduced<colors, words>,
) -> Bool {
  @allows(reduced.transform)
    and @renaming(reduced.transform).turns(position, reduced.representative)
}

// Whether a transform turns this color into one of the first player's.
pub spec fn Symmetries.puts_first(self, transform: Transform<colors>, mover: Int) -> Bool {
  are_one_player(@board, sent(@renaming(transform).colors, mover), 0)
}
