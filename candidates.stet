// Works out a shuffle's candidate, which is the best that the shuffle and any trades of twins can
// make of a position. Callers save the representatives that this leads to, so it can't change.

part of symmetry

// Applies a shuffle, gives any mover the first player's place, and sorts the other twins.
inline fn Symmetries.candidate(
  self,
  shuffle: Size,
  position: Position<colors, words>,
  mover: Int?,
) -> Reduced<colors, words> {
  spec source = Source { shuffle, position }

  proved require @takes_part(shuffle, mover)
  claim never panics
  claim @is_reduction(position, mover, result)

  transform = @transforms[shuffle]
  var image = @shuffled(shuffle, position)

  // Trades are quicker on a bare array than inside a Transform.
  var origins = transform.origins
  if mover is some(color) {
    @put_first(edit image, edit origins, @apply_to_color(transform, color), proof_only(source))
  }

  spec placed = origins
  if @twins.exist {
    keeps_first = mover is not none
    @sort_colors(edit image, edit origins, keeps_first, proof_only(source))
    @sort_sides(edit image, edit origins, keeps_first, proof_only(source))
  }

  proof if mover is some(color) {
    joining_the_first_player(@board, origins, @twins.players[0], placed, color)
  }

  Reduced { representative: image, transform: Transform { shuffle: u32(shuffle), origins } }
}

// Ties are visited from several places, and a copy of `candidate` at each would be slow to build.
// So they share these two, and neither has to test whether there's a mover.
simd fn Symmetries.plain_candidate(
  self,
  shuffle: Size,
  position: Position<colors, words>,
) -> Reduced<colors, words> {
  proved require shuffle < @transforms.size
  claim never panics
  claim @leads_to(position, result)

  @candidate(shuffle, position, none)
}

simd fn Symmetries.movers_candidate(
  self,
  shuffle: Size,
  position: Position<colors, words>,
  mover: Int,
) -> Reduced<colors, words> {
  require 0 <= mover < colors
  proved require @takes_part(shuffle, mover)
  claim never panics
  claim @leads_to(position, result) and @puts_first(result.transform, mover)

  @candidate(shuffle, position, mover)
}

// This is `apply`, for a shuffle's own transform.
inline fn Symmetries.shuffled(
  self,
  shuffle: Size,
  position: Position<colors, words>,
) -> Position<colors, words> {
  proved require shuffle < @transforms.size
  claim never panics
  claim @renaming(@transforms[shuffle]).turns(position, result) by {
    shuffling_each_color(
      @renaming(@transforms[shuffle]).cells,
      @transforms[shuffle].origins,
      position,
      result,
    )
  }

  proof factors_are_sound(@shuffles, @factored, u32(shuffle))
  recolored = if @swaps_colors { @transforms[shuffle].recolor(position) } else { position }
  @shuffles.apply(@factored, u32(shuffle), recolored)
}

// Has this color's player trade places with the first player, unless they're the same.
inline fn Symmetries.put_first(
  self,
  edit image: Position<colors, words>,
  edit origins: [u32; colors],
  color: Size,
  source: ProofOnly<Source<colors, words>>,
) {
  proved require @is_image(source, image, origins), color < colors, @twins.can_be_first(color)
  claim never panics
  claim @is_image(source, image, origins)
  claim any arrival in @twins.players[0] { origins.get(arrival) == (old origins)[color] }

  player = @twins.player_numbers[color]
  if player != 0 { @trade_twins(edit image, edit origins, player, 0, source) }

  spec (own, first) = (@twins.players[player], @twins.players[0])
  spec arrival = traded(color, own, first)
  prove first.has(arrival) and origins[arrival] == (old origins)[color] by {
    trading_swaps_each_kind(@board, colors, own, first)
  }
}

// Sorts each set of twins of one color, greatest first. With `keeps_first`, the first player stays
// where it is.
//
// This is a near copy of `sort_sides`, for speed. It's inline and loops over all of the colors so
// that it's unrolled, or six or more twins would take a tenth longer to reduce. With the code for
// sides in it, the unrolled loop would be slower, and slow to build if there are many colors.
inline fn Symmetries.sort_colors(
  self,
  edit image: Position<colors, words>,
  edit origins: [u32; colors],
  keeps_first: Bool,
  source: ProofOnly<Source<colors, words>>,
) {
  proved require @is_image(source, image, origins)
  claim never panics
  claim @is_image(source, image, origins)
  claim if keeps_first { @agree_on_first_player(old origins, origins) }

  for color in 1..colors {
    invariant @is_image(source, image, origins)
    invariant if keeps_first { @agree_on_first_player(old origins, origins) }

    if @twins.players[color].size > 1 { continue }
    var at: Size = color
    while @twins.previous[at] is some(twin)
        and (twin > 0 or not keeps_first)
        and image.bits[at] > image.bits[twin] {
      invariant @is_image(source, image, origins) and @twins.players[at].size == 1
      invariant if keeps_first { @agree_on_first_player(old origins, origins) }
      decreases at

      proof players_are_apart(@board, colors, @twins.players[0], @twins.players[at])
      proof players_are_apart(@board, colors, @twins.players[0], @twins.players[twin])
      spec (old_image, old_origins) = (image, origins)
      image.bits.swap(at, twin)
      origins.swap(at, twin)
      proof trading_twins(
        @board,
        @factored.renaming(source.shuffle).cells,
        source.position,
        old_image,
        old_origins,
        image,
        origins,
        @twins.players[at],
        @twins.players[twin],
      )
      at = twin
    }
  }
}

// Does the same for twins of several colors.
fn Symmetries.sort_sides(
  self,
  edit image: Position<colors, words>,
  edit origins: [u32; colors],
  keeps_first: Bool,
  source: ProofOnly<Source<colors, words>>,
) {
  proved require @is_image(source, image, origins)
  claim never panics
  claim @is_image(source, image, origins)
  claim if keeps_first { @agree_on_first_player(old origins, origins) }

  for player in @twins.later_sides {
    invariant @is_image(source, image, origins)
    invariant if keeps_first { @agree_on_first_player(old origins, origins) }

    var at: Size = player
    while @twins.previous[at] is some(twin)
        and (twin > 0 or not keeps_first)
        and @twins.outranks(image, at, twin) {
      invariant @is_image(source, image, origins) and @twins.players[at].size > 1
      invariant if keeps_first { @agree_on_first_player(old origins, origins) }
      decreases at

      proof players_are_apart(@board, colors, @twins.players[0], @twins.players[at])
      proof players_are_apart(@board, colors, @twins.players[0], @twins.players[twin])
      @trade_twins(edit image, edit origins, at, twin, source)
      at = twin
    }
  }
}

// Makes two twins trade places, both in an image and in the list of what each color used to be.
inline fn Symmetries.trade_twins(
  self,
  edit image: Position<colors, words>,
  edit origins: [u32; colors],
  player: Size,
  twin: Size,
  source: ProofOnly<Source<colors, words>>,
) {
  proved require @is_image(source, image, origins), @twins.may_trade(player, twin)
  claim never panics
  claim @is_image(source, image, origins)
  claim is_traded(old origins, origins, @twins.players[player], @twins.players[twin])
  claim is_traded((old image).bits, image.bits, @twins.players[player], @twins.players[twin])

  (own, other) = (@twins.players[player], @twins.players[twin])
  proof trading_swaps_each_kind(@board, colors, own, other)
  proof players_are_apart(@board, colors, own, own)
  proof players_are_apart(@board, colors, own, other)
  proof players_are_apart(@board, colors, other, other)

  // A player of one color has that color as its number, which is much quicker than a loop.
  if own.size == 1 {
    image.bits.swap(player, twin)
    origins.swap(player, twin)
  } else {
    for kind, color in own {
      invariant every any_color in 0..colors {
        is_done = own[..kind].has(any_color) or other[..kind].has(any_color)
        earlier = if is_done { traded(any_color, own, other) } else { any_color }
        (old origins).get(earlier) == origins[any_color]
          and (old image).bits.get(earlier) == image.bits[any_color]
      }

      image.bits.swap(color, other[kind])
      origins.swap(color, other[kind])
    }
  }

  proof trading_twins(
    @board,
    @factored.renaming(source.shuffle).cells,
    source.position,
    old image,
    old origins,
    image,
    origins,
    own,
    other,
  )
}
