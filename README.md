# symmetry
This is a Stet package for programs that solve board games. A solver wastes time on positions that are
only rotations or reflections of one another. You describe your board once, and the package finds its
symmetries. It then reduces any position to a *representative*, which is the one position that stands
for all of those that are symmetric to it. It also translates moves back to your own position, and
removes equivalent moves from a list.

## Getting started
Make a program and add the package to it, where DIR is this folder:

```sh
stet new solver tool empty
cd solver
stet add DIR games/symmetry
```

Put this in src/main.stet, and run it with `stet run`. It prints `true`, `true` and `1`.

```stet
import games/symmetry { Board, Move, Position, Symmetries }

fn main() {
  // The game has 2 colors, and each color's cells fit in 1 word of 64 bits.
  symmetries = Symmetries<2, 1>.new(Board.torus(8, 8))

  var position = Position<2, 1> {}
  position.add(0, 27)  // Color 0 has a stone on cell 27.

  reduced = symmetries.reduce(position)  // Use reduced.representative as your table's key.
  original = symmetries.restore(reduced.transform, reduced.representative)
  Console.print("{original == position}")  // true

  // On a torus, one stone is the same position wherever it stands.
  var corner = Position<2, 1> {}
  corner.add(0, 0)
  Console.print("{symmetries.representative(corner) == reduced.representative}")  // true

  // A move that you found for the representative becomes one for your own position.
  move = symmetries.restore_move(reduced.transform, Move { color: 1, to: 9 })
  position.add(move.color, move.to else panic("a placement stays a placement"))

  openings = List.filled_by(64, cell => Move { color: 0, to: cell })
  Console.print("{symmetries.distinct_moves(Position<2, 1> {}, openings).size}")  // 1
}
```

There's a whole solver for tic-tac-toe in demo/main.stet. To try it, run `stet run demo/main.stet` in
this folder.

## The calls
`Symmetries<colors, words>.new(board)` compiles a board into byte lookup tables, and has the calls
below. They use these words:
- A *color* is a sort of piece, and a *position* says which colors stand on which cells.
- A *transform* is one of the board's symmetries. It says where each cell goes, and what each color
  becomes.
- A *shuffle* is the part of a transform that rearranges the cells, such as a reflection of a square.
  Transforms share a shuffle if they differ only by swapping colors while no cell moves.
- A *slide* is a shuffle that moves every cell the same number of places along, and brings the last
  ones round to the start. Moving a torus's rows down by one is a slide, and so is rotating a ring.
- A *side* is a list of colors that belong to one player, such as a man and a king. A *player* is a
  side, or a color in no side, and the *mover* is the player whose turn it is.

| Call | What it returns |
|-|-|
| `reduce(position)` | The `representative`, and the `transform` that leads there |
| `reduce_for_mover(position, mover)` | The same, by a transform that turns the mover into the first player |
| `representative(position)` | Just the representative |
| `apply(transform, position)`, `restore(transform, position)` | The position, taken forward or back |
| `apply_to_move(transform, move)`, `restore_move(transform, move)` | The move, taken forward or back |
| `apply_to_cell`, `apply_to_color`, `inverse` | The parts for translating a move type of your own |
| `distinct_moves(position, moves)` | The first of each set of moves that the position's own symmetries turn into one another |
| `distinct_moves(position, moves, mover)` | The same, by just those symmetries that keep the mover the same player |
| `transforms()` | A transform for each shuffle |

A representative is picked by a fingerprint, which is a short hash, so it needn't be the smallest of
its forms as a number. Both `reduce` and `reduce_for_mover` give the same ones in every run and every
version, so you can save them. Reducing a representative gives the transform that changes nothing, and
so does reducing a mover's representative with the first player to move.

**Use a transform only with the `Symmetries` that it came from.** Another may panic, or give a
meaningless answer.

A move whose cell, color or promotion doesn't exist causes a panic. Moves that differ only in their
promotion are different choices, unless a symmetry of the position turns one into the other. Becoming
one's own color is the same choice as not saying, and whichever is listed first is kept as written.

## Describing a board
Start from `Board.grid(width, height)`, `Board.torus(width, height)`, `Board.ring(count)` or
`Board { cell_count }`. Cells and colors are numbered from 0, and a grid is numbered row by row.

| Call | What it says | A symmetry has to |
|-|-|-|
| `link(a, b, kind, owner)` | Two cells are joined both ways. | send it to a two-way link of the same kind |
| `link_one_way(from, to, kind, owner)` | Direction matters here, even if the cells are also joined both ways. | send it to a one-way link of the same kind and direction |
| `mark(cell, kind, owner)` | A square is special. | send it to one of the same kind |
| `interchange(colors)` | These colors may trade places. | keep any other color as it is, unless it's in a side |
| `add_side(colors)` | These are one player's kinds of piece, in the same order as the other sides'. | turn the whole side into one side, and keep each piece's kind |

Kinds and owners are optional. An owner is a color. A symmetry has to send a link or a square to one
that belongs to the color that its owner becomes, or to one with no owner if it has none.

**The package knows only what you describe,** so describe everything that your rules can tell apart.
- **Gravity or forward moves** are one-way links. Without them, a Connect Four board may be turned
  upside down. Two opposite ones of the same kind and owner count as a two-way link, so if the
  players move in opposite directions, give each link its owner.
- **Lines** may need links of their own. `Board.torus(4, 4)` has 384 symmetries, and some bend its
  rows. Link the diagonals with a second kind to get the 128 that don't.
- **Whose turn it is** matters if colors or sides may trade places. Tell `reduce_for_mover` and
  `distinct_moves`, as shown below. Or use a *spare bit*, which is any bit of a position past the last
  cell. Those stay where they are and go with their color, so set one for the player to move, in the
  same kind of piece for every side. A board that fills its words, as chess does, needs one more word
  for that.
- **The order of turns** is forgotten if three or more players may trade places, even if you say whose
  turn it is. Describe it as under "The order of turns" below.
- **Several kinds of piece** take a color each, and a side for each player, as in checkers below.
  Interchangeable pairs would swap the men without the kings.
- **Holes and walls** need a `mark` each, of a kind that no other sort of square has, or else no cell at
  all.
  - If they **keep their links,** give them all **the same kind,** as in `board.mark(wall, kind: 1)`. A
    symmetry can then take one wall to another. A kind for each would pin the whole board.
  - If they have **no links,** give each **its own kind,** as in `board.mark(wall, kind: 1 + wall)`, and
    make sure that no link leads to or from one. They then stay where they are as the rest of the board
    moves. Cells with no links could otherwise be put in any order, which soon makes too many symmetries.

`Symmetries<colors, words>.new(board)` fails with a `Problem` if the board names a cell or a color
that doesn't exist, has more than 64 × `words` cells, or may need more memory than its second
argument, `max_bytes`, which is 1 GiB unless you say otherwise. It also fails if a side is empty,
the sides differ in length, or a side's color appears twice or is interchangeable. If you write
the list of `links` yourself, a `Link` that's flagged `is_two_way` needs its reverse, with the same flag,
kind and owner, or it fails with `half_link`. A cell's link to itself is its own reverse.

Each shuffle is counted as about 100 bytes a cell, or more if it can't share tables with the others. A
torus usually takes far less than it's counted as. A 32 by 32 torus fits, and takes only 20 MB, but a
36 by 36 one is refused unless you raise the limit. So are nine cells with no links at all. Swaps of
colors that need no cell to move take no memory. Compiling also takes up to 400 bytes for each cell,
link and special square, which the limit doesn't count.

## Checkers
Colors 0 and 1 are one player's men and kings, and 2 and 3 are the other's. The cells are the 32 dark
squares, and a man's steps belong to its color. This code goes inside `main`, with the same import as
above.

```stet
var board = Board { cell_count: 32 }
board.add_side([0, 1])
board.add_side([2, 3])
for cell in 0..28 {
  (x, y) = (2 * (cell % 4) + cell / 4 % 2, cell / 4)
  for next_x in [x - 1, x + 1] {
    if not 0 <= next_x < 8 { continue }
    ahead = 4 * (y + 1) + next_x / 2
    board.link_one_way(cell, ahead, owner: 0)
    board.link_one_way(ahead, cell, owner: 2)
  }
}

// There are two transforms. The second turns the board round as the players trade places.
checkers = Symmetries<4, 1>.new(board)

var position = Position<4, 1> {}
position.add(0, 24)  // A man is about to be crowned.
position.add(3, 5)   // The other player has a king.
position.add(0, 32)  // This spare bit says that it's the first player's turn.

reduced = checkers.reduce(position)
crowning = Move { color: 0, from: 24, to: 28, promotion: 1 }
stored = checkers.apply_to_move(reduced.transform, crowning)  // It's now the representative's move.
Console.print("{checkers.restore_move(reduced.transform, stored) == crowning}")  // true
```

A move's `promotion` is the color that its piece becomes, and is translated with the rest of it. It's
an `i32`, which keeps a move small, so write `i32(color)` for a color that you've worked out.

## The player to move
If you keep a table for one player to move, leave out the spare bit and name the mover. In the
representative it's then the first player's turn. This example carries on from the last one.

```stet
var ending = Position<4, 1> {}
ending.add(2, 5)   // The second player's man is about to be crowned.
ending.add(1, 20)  // The first player has a king.

// It's the second player's turn, so the board is turned round.
entry = checkers.reduce_for_mover(ending, 2)
Console.print("{entry.representative.has(0, 26) and entry.representative.has(3, 11)}")  // true

// Your table has the first player's best move, which becomes the second player's.
best = checkers.restore_move(entry.transform, Move { color: 0, from: 26, to: 30, promotion: 1 })
Console.print("{best == Move { color: 2, from: 5, to: 1, promotion: 3 }}")  // true
```

Any of a side's colors names it as the mover, and a color that doesn't exist causes a panic. The first
player is the one that has color 0. The representative needn't be the one that `reduce` gives, so use
just one of the two calls for a table.

**The call fails with `NeverFirst` if no symmetry turns the mover into the first player,** as for a
neutral piece, or for colors that you didn't call interchangeable. That depends only on the board and
the mover. If your players aren't all alike, use `reduce` with a spare bit.

**Name the mover to `distinct_moves` too.** Otherwise it may drop a winning move, as equivalent to one
that would win for the other player. Here each player wins by pushing a neutral stone to its own
square.

```stet
import games/symmetry { Board, Move, Position, Symmetries }

fn main() {
  var board = Board.grid(3, 1)
  board.interchange([0, 1])
  board.mark(2, owner: 0)
  board.mark(0, owner: 1)
  symmetries = Symmetries<3, 1>.new(board)

  var position = Position<3, 1> {}
  position.add(2, 1)  // The stone is color 2.
  pushes = [Move { color: 2, from: 1, to: 0 }, Move { color: 2, from: 1, to: 2 }]
  Console.print("{symmetries.distinct_moves(position, pushes, mover: 0).size}")  // 2
  Console.print("{symmetries.distinct_moves(position, pushes).size}")  // 1
}
```

Two moves are then equivalent only by a symmetry that leaves the position as it is and keeps the mover
the same player. Every color that exists is accepted here, even one that can't become the first
player. If the position came from `reduce_for_mover`, its mover is color 0.

## The order of turns
Interchangeable colors and sides trade places in any order. **With three or more players, that forgets
who moves next,** whether you name the mover or set a spare bit. A threat by the next player then looks
like one by the last, so positions that differ share a representative, and `distinct_moves` may drop
the only move that blocks it.

To describe the order, add a cell for each player. Link it one way to the next player's cell, with a
kind that no other link has, and make the player that link's owner. The players then only trade places
by all moving round, in their order.

```stet
import games/symmetry { Board, Move, Position, Symmetries }

// Takes a color of each player, in the order of their turns.
fn add_turns(edit board: Board, order: [Int]) {
  first = board.cell_count
  board.cell_count += order.size
  for at, color in order {
    board.link_one_way(first + at, first + (at + 1) % order.size, kind: 1, owner: color)
  }
}

fn main() {
  // This is three in a row, for three colors. Only cell 10 stops color 1 from winning.
  var board = Board.grid(4, 4)
  board.interchange([0, 1, 2])
  add_turns(edit board, [0, 1, 2])
  symmetries = Symmetries<3, 1>.new(board)

  var position = Position<3, 1> {}
  for (color, cell) in [(0, 4), (0, 7), (1, 2), (1, 6), (2, 1), (2, 5)] { position.add(color, cell) }
  moves = [0, 3, 8, 9, 10, 11, 12, 13, 14, 15].map(cell => Move { color: 0, to: cell })
  Console.print("{symmetries.distinct_moves(position, moves, mover: 0).size}")  // 10

  // For sides, give the same kind of piece of each, such as its first color.
  var sided = Board.grid(4, 4)
  for side in [[0, 1], [2, 3], [4, 5]] { sided.add_side(side) }
  add_turns(edit sided, [0, 2, 4])
  sides = Symmetries<6, 1>.new(sided)

  // The first side is to move, and a king in the corner is the next side's or the last side's.
  var next = Position<6, 1> {}, last = Position<6, 1> {}
  next.add(3, 0)
  last.add(5, 0)
  entry = sides.reduce_for_mover(next, 0).representative
  Console.print("{entry == sides.reduce_for_mover(last, 0).representative}")  // false
  Console.print("{entry == sides.reduce_for_mover(last, 2).representative}")  // true
}
```

Leave the new cells empty, and list no moves to them. They count toward `cell_count`, so any spare bits
come after them, and a board that fills its words needs one more. You still have to say whose turn it
is.

## Speed
All of the figures here come from one core of one shared Xeon server. The table has the best of three
runs of bench/main.stet, which reduces random positions. One run may differ from the next by a third, so
compare two versions by timing them in turn. Without AVX-512, `reduce` takes about a third longer on the
toruses.

| Board | Symmetries | To compile | Positions a second | With a mover |
|-|-:|-:|-:|-:|
| 8 by 8 | 8 | under 1 ms | 30 million | 12 million |
| 8 by 8, with 4 interchangeable colors | 8 × 24 | under 1 ms | 11 million | 8.0 million |
| 8 by 8, with 6 interchangeable colors | 8 × 720 | under 1 ms | 7.3 million | 5.4 million |
| 8 by 8, with 12 interchangeable colors | 8 × 12! | under 1 ms | 2.4 million | 2.1 million |
| 9 by 9, with 9 interchangeable colors | 8 × 9! | under 1 ms | 2.5 million | 2.5 million |
| Checkers | 2 | under 1 ms | 32 million | 16 million |
| Chess | 4 | under 1 ms | 5.9 million | 4.3 million |
| 8 by 8, with 3 sides of 2 kinds | 8 × 6 | under 1 ms | 8.8 million | 6.5 million |
| Ring of 24 | 48 | under 1 ms | 35 million | 5.2 million |
| 8 by 8 torus | 512 | under 1 ms | 3.8 million | 1.2 million |
| 19 by 19 | 8 | 3 ms | 5.9 million | 4.7 million |
| 19 by 19 torus | 2,888 | 8 ms | 120 thousand | 82 thousand |

The program in bench/solver.stet plays random games on six boards, and also translates moves and
removes equivalent ones. Its 21 million positions take about 3 seconds and 4 MB.

The time grows with cells × symmetries × colors. A position that's itself symmetric costs one more
shuffle for each symmetry that it has, though the empty board costs none.
- **Number a torus row by row, and a ring in order.** It can then slide, and its shuffles share most of
  their tables.
- **List placements in order of their cells.** `distinct_moves` then only has to copy the list, unless
  the position is symmetric.

### Numbered tiles
Pieces that each have a color of their own take up to 4 times as long as the same pieces colored in
pairs, with or without a mover. That's 1 to 3 microseconds on a 5 by 5 torus. The same goes for tiles
that are interchangeable and each own a home square, though on a 4 by 4 torus those take 5 or 6 times as
long. bench/tiles.stet times all of these. Two kinds of position stay slower:
- **The lowest colors may trade places while no cell moves,** as interchangeable colors with no homes
  can, or sides that own the same. On that torus, two such tiles or two sides of tiles take about 10
  times as long as pairs, and six such tiles about 20 times. Give those colors the highest numbers if
  you can. If all of the tiles may trade places, a full board is itself as symmetric as an empty one.
- **One of the lowest colors has several pieces, in a symmetric pattern,** such as a whole row, while
  tiles fill the other cells. That costs one more shuffle for each symmetry of the pattern. Again, give
  that color a high number.

## What's proved, and what's tested
An *allowed symmetry* rearranges the cells and the colors, and keeps every link, special square and
side as the table under "Describing a board" says. Outside the sides, it only swaps colors that you
called interchangeable. src/allowed.stet defines it, and the claims about several calls are in
proved.stet.

**The proofs cover only some sizes:** `<2, 1>`, `<2, 2>`, `<2, 6>`, `<4, 1>`, `<12, 1>` and a few that
Stet picks. Other sizes run the same code, unproved. To prove yours, put it in `at_usual_sizes` in
proved.stet and run `stet prove`.

**These are proved** at those sizes, for any position on any board that compiles, right down to the
tables' bits:
- Two positions get the same representative only if an allowed symmetry turns one into the other.
  With `reduce_for_mover`, that symmetry also turns one's mover into the other's.
- The transform that comes with a representative, from either call, recovers the original position.
- A transform from `reduce_for_mover` turns the mover into the first player. The first player is never
  refused as the mover.
- Each transform from `reduce`, `reduce_for_mover` or `transforms` is an allowed symmetry, and so is
  its inverse. So none reverses a one-way link, splits a side, changes a piece's kind or gives a link
  to the wrong color. A player's link may still turn round as it becomes another's, as in checkers.
- Applying a transform to a position, a move, a cell or a color does just what its symmetry does.
- A move that's translated back does to your position what it did to the representative. Here a move
  only lifts a piece from `from` and puts it on `to`, promoted if it says so. Captures and your game's
  other rules aren't covered.
- `distinct_moves` drops a move only if a symmetry of the position turns a kept move into it. If you
  name a mover, that symmetry keeps it the same player. If not, it may swap the players, unless a spare
  bit marks the turn. The call makes up no move, and doesn't list the very same move twice.
- `reduce` always returns, without a panic, and so does `restore` with its result. `apply`,
  `restore` and `inverse` can only panic at a transform from another board. `reduce_for_mover` always
  ends, and can only panic at a color that doesn't exist.
- `reduce`, `reduce_for_mover`, `representative`, `apply`, `restore`, `apply_to_move` and
  `restore_move` allocate nothing, so your own search can say `claim never allocates`.
- Compiling a board comes to an end, and never accepts one that has too many cells, faulty sides or
  half of a two-way link, or names a cell or a color that doesn't exist.

**Some things are checked at run time.** The search for a board's symmetries isn't proved. So each
time that a board is compiled, proved checks make sure that each symmetry which gets tables is
allowed, that one step of any slide is, and that each symmetry has its inverse. The fingerprint
tables' bounds are checked too. A bug there could make `Symmetries.new` panic or miss a symmetry, but
couldn't give you a wrong one.

**These are only tested:**
- That symmetric positions always get the same representative, and that `distinct_moves` never keeps
  two equivalent moves, with or without movers. A bug there would make your solver repeat some work,
  or miss an entry that's in your table.
- That a mover is refused only if no symmetry turns it into the first player.
- That reducing a representative gives the transform that changes nothing, as does reducing a mover's
  representative with the first player to move.
- That the first of several equivalent moves is the one that's kept, and that a mover or a promotion
  whose color doesn't exist makes `distinct_moves` panic.
- That representatives stay the same from one version to the next, and in any order of the sides.
- That a valid board which fits is accepted, with the right reason given for any other, and that
  `grid`, `torus`, `ring` and the other calls that describe a board do what they say.
- That the advice on the order of turns and on walls works, and that numbered tiles are quick.
- That compiling is quick, and stays within `max_bytes`. A board that's built to defeat the search
  can still take very long, so put a CPU limit on compiling one that you don't trust.
- That compiling a board and handling valid moves never panic. `stet add` reports 167 guards.
  Those under `reduce`, `apply` and `restore` are proved never to fail, as are those under
  `reduce_for_mover` if its color exists. Most of the rest run only while a board is compiled.

The script test/guide.sh runs this page's examples. The tests compare the package with a plain version
that tries every permutation of a small board, with a plain version of how a representative is chosen,
with formulas for squares and toruses of real sizes, and with known counts. They include large boards
with up to five colors, numbered tiles in up to 66 colors, and boards that slide while their squares
belong to colors. Boards with sides and owned links are drawn at random with up to six cells and nine
colors, and the larger ones are chosen by hand. No board that they compile has more than 40,320
transforms.
