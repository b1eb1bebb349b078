# Notes

## Open questions about the spec
None.

## Rules that must always hold
1. Two positions get the same representative exactly when an allowed symmetry turns one into the
   other. If they're reduced for their movers, that symmetry also has to turn one's mover into the
   other's.
2. The transform that comes with a representative always recovers my original position.
3. Every transform keeps to my description of the board. None reverses a one-way link, breaks a link,
   puts a link on one that belongs to the wrong color, or puts a special square on a different sort of
   square. None splits a side, changes a piece's kind within its side, or swaps colors that I didn't
   call interchangeable or put in sides.
4. A move that I translate back does to my position what it did to the representative, even if it's
   a promotion.
5. Removing equivalent moves never costs me a real choice, and never leaves me the same choice twice.
   If I name the mover, those are that player's choices.
6. A board that can't be handled exactly is refused with a reason, and never handled in part.
7. Reducing a position, with or without a mover, restoring it and translating a move allocate no
   memory.
8. The transform that I get by reducing for a mover turns that mover into the first player.

## Other rules
These are the ones that neither SPEC.md nor README.md gives.

### Boards
- A cell may hold several colors at once.
- Repeating a link or a special square changes nothing, and a cell may be linked to itself.
- A link may belong to any color that exists. Links with different owners, or with an owner and
  without, never repeat or oppose each other, and direction is judged among the new owner's links.
- Lists of interchangeable colors that share a color count as one list.
- A lone side changes no symmetry, but its colors are one player. It's refused for the same faults as
  any other side, and a side that's listed twice is refused for repeating its colors.
- Half of a two-way link is only reported if the board's cells, colors and sides are all in order. The
  reason names the first such link in the list.

### Representatives
- The order of a board's description changes no representative, with or without a mover. That includes
  the order of the sides, and of the kinds if every side agrees on it.
- Reducing for a mover sets no bit for the turn.
- The order of `transforms()` may change between versions, and so may the transform that comes with
  a position that's itself symmetric.

### Moves
- The package doesn't know what a move does, so it keeps two moves that just happen to lead to
  symmetric positions.
- A piece may become any color that exists, even one of another side.
- A removal or a pass may carry a promotion, which is translated and compared like any other.
- A move can't name a spare bit.

### Programs that import the package
- They don't have to repeat its proofs.
- One that names every reason for a refusal, or every field of a record, may need an edit when one is
  added.
