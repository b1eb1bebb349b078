// Reduces a position together with the player who's to move.

part of symmetry

// No symmetry of the board turns this color's player into the first player.
pub data NeverFirst { mover: Int }

NeverFirst is Shown {
  fn text(self) -> Text { "no symmetry turns color {@mover} into the first player" }
}

// This is `reduce`, by just those symmetries that turn the mover into the first player, which is
// the one that has color 0. A player is a side, or a color in no side, and any of its colors names
// it. Fails if there's no such symmetry, which doesn't depend on the position.
pub simd fn Symmetries.reduce_for_mover(
  self,
  position: Position<colors, words>,
  mover: Int,
) -> Reduced<colors, words> fails NeverFirst {
  require 0 <= mover < colors

  // Every game starts from the empty board, where all of the shuffles would tie.
  if position == Position {} {
    for shuffle in 0..@transforms.size {
      if @can_put_first(shuffle, mover) { return @candidate_for_mover(shuffle, position, mover) }
    }
  }

  var best: Reduced<colors, words>? = none
  @fingerprints.each_finalist_among(
    position,
    shuffle => @can_put_first(shuffle, mover),
    shuffle => {
      other = @candidate_for_mover(shuffle, position, mover)
      if best is some(earlier) and earlier.beats(other) { return }
      best = other
    },
  )

  best else fail NeverFirst { mover }
}

// Whether a shuffle turns the mover into the first player, or into one of its twins.
inline fn Symmetries.can_put_first(self, shuffle: Size, mover: Int) -> Bool {
  @twins.can_be_first(@apply_to_color(@transforms[shuffle], mover))
}

// Applies a shuffle, gives the mover the first player's place, and sorts the other twins. Callers
// save the representatives that this leads to, so it can't change.
inline fn Symmetries.candidate_for_mover(
  self,
  shuffle: Size,
  position: Position<colors, words>,
  mover: Int,
) -> Reduced<colors, words> {
  var transform = @transforms[shuffle]
  moved = @shuffles.apply(@factored, u32(shuffle), position)
  var image = transform.recolor(moved)
  player = @twins.player_numbers[@apply_to_color(transform, mover)]
  if player != 0 {
    @trade_twins(
      edit transform,
      edit image,
      @twins.players[player],
      @twins.players[0],
      proof_only(moved),
    )
  }

  (transform, image) = @with_twins_sorted<1>(transform, image, proof_only(moved))
  Reduced { representative: image, transform }
}
