# Reviews

## 2027-01-08, at d5f7272

### Bug
**1. With the turn given to `reduce_for_mover`, `distinct_moves` can drop the only winning move.**

The guide offers two ways to say whose turn it is, and for a table with one mover it says to "leave
out the spare bit and name the mover". Here two players push a neutral stone, color 2, and each wins
by getting it to its own square.

```stet
var board = Board.grid(3, 1)
board.interchange([0, 1])
board.mark(2, owner: 0)
board.mark(0, owner: 1)
symmetries = Symmetries<3, 1>.new(board)

var position = Position<3, 1> {}
position.add(2, 1)
entry = symmetries.reduce_for_mover(position, 0)  // The position is its own representative.
kept = symmetries.distinct_moves(entry.representative, [
  Move { color: 2, from: 1, to: 0 },  // Color 0 loses.
  Move { color: 2, from: 1, to: 2 },  // Color 0 wins.
])
```

- **Right answer:** both moves, by rule 5 in NOTES.md, "Removing equivalent moves never costs me a
  real choice". No symmetry that keeps the mover turns one into the other, and `reduce_for_mover`
  gives their results different representatives.
- **What it did:** it kept only the losing move, with no warning. With a spare bit for the turn, it
  keeps both.
- **In a real game:** Neutron is 5 by 5, with colors 0 and 1 interchangeable, each filling a home row
  that it owns, and color 2 on cell 12. Of the opening moves to 6, 7, 8, 10, 14, 16, 17 and 18, it
  should keep 6, 7, 10, 16 and 17. It kept 6, 7 and 10.

The answer does meet the call's claims, which don't mention a mover. This review adds a warning to
README.md, but rule 5 still fails there. The way round it is a spare bit, which a full board such as
chess with a neutral piece has no room for without another word.

### For the owner to decide
- **A mover that can't become the first player is refused.** On a plain `Board.grid(3, 3)`, with no
  `interchange`, `reduce_for_mover(position, 1)` fails with `NeverFirst`. The ticket names no such
  failure. This is the open question in NOTES.md, and refusing looks like the safe choice.
- **Compiling can take minutes, on a board with no symmetry.** Link each cell of a random Latin
  square to the others of its row, its column and its symbol. That took 0.5 s at 9 by 9, 17 s at 15
  by 15 and 154 s at 25 by 25. README.md warns of boards that are "built to defeat the search". No
  game's board that I tried was slow.
- **The advice on walls can lose every symmetry.** It says to give each wall a mark of its own kind,
  and doesn't say to remove the wall's links. `Board.grid(5, 5)` with such marks on 6, 8, 16 and 18
  has 1 transform, where the game has 8. A solver would repeat work, and get no wrong answer.
- **A two-way `Link` that's written by hand needs its reverse too.** Two cells with only
  `Link { from: 0, to: 1, is_two_way: true }` are accepted, and have 1 transform in place of 2. Only
  a comment in src/board.stet says so.
- **A transform from another board can give a meaningless answer,** as NOTES.md says. A 5 by 5 grid
  applied one from a ring of 25 without a panic.
- **"A lone side changes nothing" in NOTES.md is out of date.** With just the side [0, 1], color 1 is
  accepted as the mover, and without it color 1 is refused. The ticket asks for that.

### Tried, with nothing wrong
All of this went through programs that import the package, and none of it is committed.
- **1,449 random boards,** of up to 260 cells and 24 colors, at six sizes, against a separate search
  in Python. They had sides, interchangeable colors, owned and one-way links, extreme kinds and
  scrambled numbering. I compared the number of transforms, representatives with and without a mover,
  refusals of movers, restoring, and `distinct_moves` with promotions. Many positions were symmetric
  or had spare bits. Each board was described twice, in different orders and with repeats.
- **About 40 chosen boards,** such as Qubic, Sim, Sudoku, knight's and hexagonal toruses, hypercubes,
  separate rings, a 70 by 70 grid, a line of 5,000 and no cells at all. Each gave the count that I
  expected, where I knew it, or was refused as too large, within about 2 s.
- **Known images of a position,** with and without a mover, on six boards that have from 4,000 to
  3,628,800 transforms. They shared their representatives.
- **The tightest `max_bytes`** that each of five boards fits in. Peak memory stayed under it.
- **README.md's three examples,** which print what they say.
- **Proving another size,** as README.md says to. With `<7, 3>` added to `at_usual_sizes` in a scratch
  copy, `stet prove` passed.

Each thing that README.md calls proved has its claims. Its words now say that `distinct_moves` doesn't
know the mover, that the rule about moves leaves out captures, and that other sizes are unproved.
