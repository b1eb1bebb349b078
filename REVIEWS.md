# Reviews

## 2027-01-08, at d5f7272

### Bug
**1. With the turn given to `reduce_for_mover`, `distinct_moves` can drop the only winning move.**

The guide offers two ways to say whose turn it is, and for a table with one mover it says to "leave
out the spare bit and name the mover". Here two players push a neutral stone, color 2, and each wins
by getting it to its own square.

```stet
var board = Board.grid(3, 1)
board.interchange([0, 1])
board.mark(2, owner: 0)
board.mark(0, owner: 1)
symmetries = Symmetries<3, 1>.new(board)

var position = Position<3, 1> {}
position.add(2, 1)
entry = symmetries.reduce_for_mover(position, 0)  // The position is its own representative.
kept = symmetries.distinct_moves(entry.representative, [
  Move { color: 2, from: 1, to: 0 },  // Color 0 loses.
  Move { color: 2, from: 1, to: 2 },  // Color 0 wins.
])
```

- **Right answer:** both moves, by rule 5 in NOTES.md, "Removing equivalent moves never costs me a
  real choice". No symmetry that keeps the mover turns one into the other, and `reduce_for_mover`
  gives their results different representatives.
- **What it did:** it kept only the losing move, with no warning. With a spare bit for the turn, it
  keeps both.
- **In a real game:** Neutron is 5 by 5, with colors 0 and 1 interchangeable, each filling a home row
  that it owns, and color 2 on cell 12. Of the opening moves to 6, 7, 8, 10, 14, 16, 17 and 18, it
  should keep 6, 7, 10, 16 and 17. It kept 6, 7 and 10.

The answer does meet the call's claims, which don't mention a mover. This review adds a warning to
README.md, but rule 5 still fails there. The way round it is a spare bit, which a full board such as
chess with a neutral piece has no room for without another word.

### For the owner to decide
- **A mover that can't become the first player is refused.** On a plain `Board.grid(3, 3)`, with no
  `interchange`, `reduce_for_mover(position, 1)` fails with `NeverFirst`. The ticket names no such
  failure. This is the open question in NOTES.md, and refusing looks like the safe choice.
- **Compiling can take minutes, on a board with no symmetry.** Link each cell of a random Latin
  square to the others of its row, its column and its symbol. That took 0.5 s at 9 by 9, 17 s at 15
  by 15 and 154 s at 25 by 25. README.md warns of boards that are "built to defeat the search". No
  game's board that I tried was slow.
- **The advice on walls can lose every symmetry.** It says to give each wall a mark of its own kind,
  and doesn't say to remove the wall's links. `Board.grid(5, 5)` with such marks on 6, 8, 16 and 18
  has 1 transform, where the game has 8. A solver would repeat work, and get no wrong answer.
- **A two-way `Link` that's written by hand needs its reverse too.** Two cells with only
  `Link { from: 0, to: 1, is_two_way: true }` are accepted, and have 1 transform in place of 2. Only
  a comment in src/board.stet says so.
- **A transform from another board can give a meaningless answer,** as NOTES.md says. A 5 by 5 grid
  applied one from a ring of 25 without a panic.
- **"A lone side changes nothing" in NOTES.md is out of date.** With just the side [0, 1], color 1 is
  accepted as the mover, and without it color 1 is refused. The ticket asks for that.

### Tried, with nothing wrong
All of this went through programs that import the package, and none of it is committed.
- **1,449 random boards,** of up to 260 cells and 24 colors, at six sizes, against a separate search
  in Python. They had sides, interchangeable colors, owned and one-way links, extreme kinds and
  scrambled numbering. I compared the number of transforms, representatives with and without a mover,
  refusals of movers, restoring, and `distinct_moves` with promotions. Many positions were symmetric
  or had spare bits. Each board was described twice, in different orders and with repeats.
- **About 40 chosen boards,** such as Qubic, Sim, Sudoku, knight's and hexagonal toruses, hypercubes,
  separate rings, a 70 by 70 grid, a line of 5,000 and no cells at all. Each gave the count that I
  expected, where I knew it, or was refused as too large, within about 2 s.
- **Known images of a position,** with and without a mover, on six boards that have from 4,000 to
  3,628,800 transforms. They shared their representatives.
- **The tightest `max_bytes`** that each of five boards fits in. Peak memory stayed under it.
- **README.md's three examples,** which print what they say.
- **Proving another size,** as README.md says to. With `<7, 3>` added to `at_usual_sizes` in a scratch
  copy, `stet prove` passed.

Each thing that README.md calls proved has its claims. Its words now say that `distinct_moves` doesn't
know the mover, that the rule about moves leaves out captures, and that other sizes are unproved.

## 2027-01-08, a second review, at 3550467

This one looked where the first didn't. The code hasn't changed, so the bug above is still open. I
found no new wrong answer that breaks a rule, and one case that's far too slow.

### Bug
**1. On a torus, reducing takes 35 to 100 times as long when each piece has a color of its own,** as
in a puzzle with numbered tiles. This is Loopover, whose 25 tiles slide round a torus.

```stet
symmetries = Symmetries<25, 1>.new(Board.torus(5, 5))  // It has 200 transforms.

var position = Position<25, 1> {}
for cell, tile in shuffled_tiles { position.add(tile, cell) }  // Any order of 0 to 24 will do.
reduced = symmetries.reduce(position)
```

- **Right answer:** seconds for 10 million positions. SPEC.md promises millions a second. README.md
  says that the time grows with cells × symmetries × colors, and that a position costs more if it's
  itself symmetric. None of these is. With the same board and size, but the tiles colored in pairs
  (`tile / 2`), 10 million took 5.8 s.
- **What it did:** 10 million took 207 s, which is 48 thousand a second.
- **It's worse if the tiles have homes.** With all of them interchangeable, and `mark(tile, owner: tile)`
  for each, one million took 59 s, against 0.6 s in pairs.
- **On other boards,** it took about 50 times as long as pairs on a 4 by 4 torus, 70 to 100 times on
  an 8 by 8 one, 14 times on a ring of 20 and 4 times on a 4 by 4 grid.

### For the owner to decide
- **With three or more players, the order of their turns is lost, and the guide doesn't say so.** Its
  advice is to name the mover or set a spare bit, and neither says who moves next. Take three in a row
  on `Board.grid(4, 4)`, with `interchange([0, 1, 2])` and turns going 0, 1, 2. Color 0 has cells 4
  and 7, color 1 has 2 and 6, and color 2 has 1 and 5. Color 0 is to move, and has the spare bit.
  - Only cell 10 stops color 1 from winning at once. Of the ten placements, `distinct_moves` keeps 0,
    8, 9, 12 and 13, and drops 10.
  - Without the bit, `reduce_for_mover` gives this position the same representative as the one with
    colors 1 and 2 swapped, where the move that's needed is 9.
  - The ticket's case 6 asks for such swaps, so I don't call it a bug. But a solver that follows the
    guide gets wrong answers with no warning.
  - There's a way round that the guide could give. Add a cell for each player, mark it as theirs, and
    link each one way to the next player's. All ten moves were then kept.
- **A program with very many colors is slow to build.** `stet build` took 26 s for one call of `reduce`
  at `<100, 2>`, and 74 s at `<225, 4>`. A caller of most of the package took 109 s at `<144, 3>`, and
  I stopped it after 200 s at `<256, 4>`. `--dev` builds are quick.

### Tried, with nothing wrong
All of this went through programs that import the package, and none of it is committed.
- **Earlier versions.** On 595 random grids, rings, cylinders and toruses, with 30 positions each,
  `reduce` and `distinct_moves` gave the same answers as at fa1f67a. The half with no sides or owned
  links also matched a089aaa, c36533e and f82656b.
- **Other machines and sizes.** A fifth of those boards gave the same answers without AVX-512, and
  those with two colors did so in 1,024 words. Ten boards gave the same as JavaScript and WebAssembly.
- **Many colors.** On 400 boards with 16 to 81 colors, scattered among sides and interchangeable
  lists, known images shared their representatives, with and without a mover, and kept as many moves.
- **Compiling about 90 more boards,** such as maps with holes, mazes, Nim heaps, queens on toruses,
  Klein bottles, Dobble, SET and a 256 by 256 grid. Each was compiled or refused within about 6 s,
  except a ring of 30,000, which I stopped after 40 s.
- **Limits.** 148 boards gave the same representatives as `max_bytes` was lowered to where they're
  refused. Limits of 0, 1 and 2^56 caused no panic.
- **Bad moves.** `distinct_moves` panicked at each cell or color that doesn't exist, in empty,
  symmetric and asymmetric positions.
- **Sixteen tasks** that shared one `Symmetries` got the answers that one task does, up to `<81, 2>`
  and `<2, 1024>`.
- **`stet release`** of README.md's first example passes, and the program prints what it says.
