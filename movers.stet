// Reduces a position together with the player who's to move.

part of symmetry

// No symmetry of the board turns this color's player into the first player.
pub data NeverFirst { mover: Int }

NeverFirst is Shown {
  fn text(self) -> Text { "no symmetry turns color {@mover} into the first player" }
}

// This is `reduce`, by just those symmetries that turn the mover into the first player, which is
// the one that has color 0. A player is a side, or a color in no side, and any of its colors names
// it. Fails if there's no such symmetry, which doesn't depend on the position.
pub simd fn Symmetries.reduce_for_mover(
  self,
  position: Position<colors, words>,
  mover: Int,
) -> Reduced<colors, words> fails NeverFirst {
  require 0 <= mover < colors
  claim never allocates
  claim never panics
  claim terminates
  claim if succeeds {
    @leads_to(position, result) and @puts_first(result.transform, mover)
  }

  claim if are_one_player(@board, mover, 0) { succeeds }

  // Every game starts from the empty board, where all of the shuffles would tie.
  if position != Position {} {
    if @may_be_tiles(position) and @best_contender_for_mover(position, mover) is some(best) {
      return best
    }

    if @best_for_mover(position, mover) is some(best) { return best }
  }

  for shuffle in 0..@transforms.size {
    invariant shuffle == 0 or not are_one_player(@board, mover, 0)

    if @can_put_first(shuffle, mover) { return @movers_candidate(shuffle, position, mover) }
  }

  fail NeverFirst { mover }
}

// Whether a transform turns this color into one of the first player's.
pub spec fn Symmetries.puts_first(self, transform: Transform<colors>, mover: Int) -> Bool {
  are_one_player(@board, sent(@renaming(transform).colors, mover), 0)
}

// This is `best_finalist`, among the shuffles that can put the mover first, if any can.
inline fn Symmetries.best_for_mover(
  self,
  position: Position<colors, words>,
  mover: Int,
) -> Reduced<colors, words>? {
  proved require 0 <= mover < colors
  claim never panics
  claim if result is some(reduced) {
    @leads_to(position, reduced) and @puts_first(reduced.transform, mover)
  }

  var best: Reduced<colors, words>? = none
  @fingerprints.each_finalist_among(
    position,
    shuffle => @can_put_first(shuffle, mover),
    shuffle => {
      invariant if best is some(reduced) {
        @leads_to(position, reduced) and @puts_first(reduced.transform, mover)
      }

      other = @movers_candidate(shuffle, position, mover)
      if best is some(earlier) and earlier.beats(other) { return }
      best = other
    },
  )

  best
}

// Whether a shuffle turns the mover into the first player, or into one of its twins.
inline fn Symmetries.can_put_first(self, shuffle: Size, mover: Int) -> Bool {
  proved require shuffle < @transforms.size, 0 <= mover < colors
  claim never panics
  claim if shuffle == 0 and are_one_player(@board, mover, 0) { result }

  @twins.can_be_first(@apply_to_color(@transforms[shuffle], mover))
}
