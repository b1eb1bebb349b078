# Notes

## Open questions about the spec
None.

## Rules that must always hold
1. Two positions get the same representative exactly when an allowed symmetry turns one into the
   other, with sides and owned links too. If they're reduced for their movers, that symmetry also has
   to turn one's mover into the other's.
2. The transformation that comes with a representative always recovers my original position.
3. A symmetry that would reverse a one-way link is never used. Nor is one that breaks a link, puts a
   special square on a different sort of square, or swaps colors that I didn't call interchangeable
   or put in sides.
4. A move that I translate back does to my position what it did to the representative, even if it's
   a promotion.
5. Removing equivalent moves never costs me a real choice, and never leaves me the same choice twice.
   If I name the mover, those are that player's choices.
6. A board that can't be handled exactly is refused with a reason, and never handled in part.
7. Reducing a position, with or without a mover, restoring it and translating a move allocate no
   memory.
8. No transform ever splits a side, changes a piece's kind within its side, or puts a link on one
   that belongs to the wrong color.
9. The transform that I get by reducing for a mover turns that mover into the first player.

## Other rules
- A cell may hold several colors at once.
- A special square may belong to a color. Such colors are only swapped by a symmetry that swaps their
  squares too.
- A board with too many symmetries is refused, by a memory limit that the caller can raise.
- That limit counts the most that a board may take. So a 36 by 36 torus is refused by default, though
  a 32 by 32 one takes only 20 MB.
- A one-way link keeps its direction beside a two-way link. Two opposed ones of one kind and owner
  count as a two-way link.
- A link may belong to any color that exists. Links with different owners, or with an owner and
  without, never repeat or oppose each other, and direction is judged among the new owner's links.
- Any sides may trade places, but only whole. Special squares, links and spare bits follow their
  color. A lone side changes no symmetry, but its colors are one player.
- A board is refused if a side is empty, the sides differ in length, a color appears twice among
  them, or a side's color is listed as interchangeable or doesn't exist. That holds for a lone side
  too, and for a side that's listed twice.
- Half of a two-way link is only reported if the board's cells, colors and sides are all in order. The
  reason names the first such link in the list.
- Repeating a link or a special square changes nothing, and a cell may be linked to itself.
- Lists of interchangeable colors that share a color count as one list.
- A player is a side, or a color in no side. Any of a side's colors names it as the mover, and a color
  that doesn't exist causes a panic. The first player is the one that has color 0.
- Reducing for a mover that no symmetry turns into the first player is refused with `NeverFirst`, in
  every position.
- Reducing for a mover sets no bit for the turn, and may give another representative than plain
  reducing does.
- The same position has the same representative in every version, whatever the order of the board's
  description. That includes the order of the sides, and of the kinds if every side agrees on it. So
  does the same position with the same mover.
- The order of `transforms()` may change between versions, and so may the transform that comes with
  a position that's itself symmetric.
- Reducing a representative gives the transform that changes nothing. So does reducing a mover's
  representative with the first player to move.
- Moves are equivalent only by a symmetry of the position that they're played in, which keeps the mover
  the same player if one is named. The package doesn't know what a move does, so it keeps two moves
  that just happen to lead to symmetric positions.
- Moves that differ only in their promotion are different choices, unless such a symmetry turns one
  into the other. Becoming one's own color is the same choice as not saying, and whichever is listed
  first is kept as written.
- A piece may become any color that exists, even one of another side. Any other causes a panic.
- A removal or a pass may carry a promotion, which is translated and compared like any other.
- A move can't name a spare bit.
- A transform from another board may cause a panic, or give a meaningless answer.
- A program that imports the package doesn't have to repeat its proofs.
- A program that names every reason for a refusal, or every field of a record, may need an edit when
  one is added.
