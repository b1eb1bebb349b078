# Notes

## Open questions about the spec
- **May a special square belong to a color?** The spec doesn't say. Here it may, as Hex's sides do.
  Such colors are only swapped by a symmetry that swaps their squares too, since a solver would
  otherwise mistake a win for a loss. Links belong to no color.
- **What if a board has too many symmetries to compile?** Twenty unlinked cells have 20! of them.
  Using only some would break rule 1, so such a board is refused, by a memory limit that the caller
  can raise.
- **Should that limit count what a board really takes?** It counts the most that a board may take.
  So a 36 by 36 torus is refused by default, though a 32 by 32 one takes only 20 MB.
- **What if a one-way link and a two-way link of one kind join the same cells?** Here the one-way
  link keeps its direction, since that's how gravity is added to a grid. Two one-way links of one
  kind that oppose each other do count as a two-way link.

## Rules that must always hold
1. Two positions get the same representative exactly when an allowed symmetry turns one into the
   other.
2. The transformation that comes with a representative always recovers my original position.
3. A symmetry that would reverse a one-way link is never used. Nor is one that breaks a link, puts a
   special square on a different sort of square, or swaps colors that I didn't call interchangeable.
4. A move that I translate back does to my position what it did to the representative.
5. Removing equivalent moves never costs me a real choice, and never leaves me the same choice twice.
6. A board that can't be handled exactly is refused with a reason, and never handled in part.
7. Reducing a position, restoring it and translating a move allocate no memory.

## Other rules
- A cell may hold several colors at once.
- Repeating a link or a special square changes nothing, and a cell may be linked to itself.
- Lists of interchangeable colors that share a color count as one list.
- The same position has the same representative in every version, whatever the order of the board's
  description.
- The order of `transforms()` may change between versions, and so may the transform that comes with
  a position that's itself symmetric.
- Reducing a representative gives the transform that changes nothing.
- Moves are equivalent only by a symmetry of the position that they're played in. The package doesn't
  know what a move does, so it keeps two moves that just happen to lead to symmetric positions.
- A move can't name a spare bit.
- A transform from another board may cause a panic, or give a meaningless answer.
- A program that imports the package doesn't have to repeat its proofs.
