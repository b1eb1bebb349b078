// Reduces a position together with the player who's to move.

part of symmetry

// No symmetry of the board turns this color's player into the first player.
pub data NeverFirst { mover: Int }

NeverFirst is Shown {
  fn text(self) -> Text { "no symmetry turns color {@mover} into the first player" }
}

// This is `reduce`, by just those symmetries that turn the mover into the first player, which is
// the one that has color 0. A player is a side, or a color in no side, and any of its colors names
// it. Fails if there's no such symmetry, which doesn't depend on the position.
pub simd fn Symmetries.reduce_for_mover(
  self,
  position: Position<colors, words>,
  mover: Int,
) -> Reduced<colors, words> fails NeverFirst {
  require 0 <= mover < colors
  claim never allocates
  claim never panics
  claim terminates
  claim if succeeds {
    @leads_to(position, result) and @puts_first(result.transform, mover)
  }

  claim if are_one_player(@board, mover, 0) { succeeds }

  // Every game starts from the empty board, where all of the shuffles would tie.
  if position != Position {} {
    if @may_be_tiles(position) and @best_contender_for_mover(position, mover) is some(best) {
      return best
    }

    if @best_for_mover(position, mover) is some(best) { return best }
  }

  for shuffle in 0..@transforms.size {
    invariant shuffle == 0 or not are_one_player(@board, mover, 0)

    if @can_put_first(shuffle, mover) { return @candidate_for_mover(shuffle, position, mover) }
  }

  fail NeverFirst { mover }
}

// Whether a transform turns this color into one of the first player's.
pub spec fn Symmetries.puts_first(self, transform: Transform<colors>, mover: Int) -> Bool {
  are_one_player(@board, sent(@renaming(transform).colors, mover), 0)
}

// This is `best_finalist`, among the shuffles that can put the mover first, if any can.
inline fn Symmetries.best_for_mover(
  self,
  position: Position<colors, words>,
  mover: Int,
) -> Reduced<colors, words>? {
  proved require 0 <= mover < colors
  claim never panics
  claim if result is some(reduced) {
    @leads_to(position, reduced) and @puts_first(reduced.transform, mover)
  }

  var best: Reduced<colors, words>? = none
  @fingerprints.each_finalist_among(
    position,
    shuffle => @can_put_first(shuffle, mover),
    shuffle => {
      invariant if best is some(reduced) {
        @leads_to(position, reduced) and @puts_first(reduced.transform, mover)
      }

      other = @candidate_for_mover(shuffle, position, mover)
      if best is some(earlier) and earlier.beats(other) { return }
      best = other
    },
  )

  best
}

// Whether a shuffle turns the mover into the first player, or into one of its twins.
inline fn Symmetries.can_put_first(self, shuffle: Size, mover: Int) -> Bool {
  proved require shuffle < @transforms.size, 0 <= mover < colors
  claim never panics
  claim if shuffle == 0 and are_one_player(@board, mover, 0) { result }

  @twins.can_be_first(@apply_to_color(@transforms[shuffle], mover))
}

// Applies a shuffle, gives the mover the first player's place, and sorts the other twins. Callers
// save the representatives that this leads to, so it can't change.
simd fn Symmetries.candidate_for_mover(
  self,
  shuffle: Size,
  position: Position<colors, words>,
  mover: Int,
) -> Reduced<colors, words> {
  require 0 <= mover < colors
  proved require shuffle < @transforms.size, @can_put_first(shuffle, mover)
  claim never panics
  claim @leads_to(position, result) and @puts_first(result.transform, mover)

  var transform = @transforms[shuffle]
  proof inverse_undoes(transform.origins)
  proof factors_are_sound(@shuffles, @factored, u32(shuffle))
  moved = @shuffles.apply(@factored, u32(shuffle), position)
  var image = transform.recolor(moved)
  color = @apply_to_color(transform, mover)
  player = @twins.player_numbers[color]
  (own, first) = (@twins.players[player], @twins.players[0])
  if player != 0 {
    @trade_twins(edit transform, edit image, own, first, proof_only(moved))
  }

  spec arrival = traded(color, own, first)
  prove first.has(arrival) and transform.origins[arrival] == mover by {
    trading_swaps_each_kind(@board, colors, own, first)
  }

  (transform, image) = @with_twins_sorted<1>(transform, image, proof_only(moved))
  proof joining_the_first_player(@board, transform.origins, first, arrival, mover)
  proof shuffling_each_color(@renaming(transform).cells, transform.origins, position, image)
  Reduced { representative: image, transform }
}
