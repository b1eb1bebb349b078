#!/bin/sh
# A program that imports the package can claim that its search allocates nothing, and doesn't
# have to repeat the package's proofs.
set -eu

package=$PWD
program=$(mktemp -d)
trap 'rm -rf "$program"' EXIT
cd "$program"
stet new . tool empty
cat > src/main.stet <<'END'
import games/symmetry { Board, Move, Position, Symmetries }

fn own_move(symmetries: Symmetries<3, 2>, position: Position<3, 2>) -> Move {
  claim never allocates

  symmetries.restore_move(symmetries.reduce(position).transform, Move { color: 0, to: 0 })
}

fn own_promotion(symmetries: Symmetries<4, 1>, position: Position<4, 1>) -> Move {
  claim never allocates

  transform = symmetries.reduce(position).transform
  symmetries.restore_move(transform, symmetries.apply_to_move(transform, Move { color: 0, to: 0, promotion: 1 }))
}

fn movers_move(symmetries: Symmetries<4, 1>, position: Position<4, 1>) -> Move {
  claim never allocates

  symmetries.restore_move(symmetries.reduce_for_mover(position, 2).transform, Move { color: 0, to: 0 })
}

fn main() {
  sided = Symmetries<4, 1>.new(Board { ..Board.grid(8, 8), sides: [[0, 1], [2, 3]] })
  Console.print("{own_promotion(sided, Position {}).color}")
  Console.print("{movers_move(sided, Position {}).color}")
  move = own_move(Symmetries<3, 2>.new(Board.torus(9, 9)), Position {})
  Console.print("{move.color}")
}
END

stet add "$package" games/symmetry
stet prove -v > report 2>&1 || { cat report; exit 1; }
if grep '^deps/.*: proved' report; then
  echo "The importer had to prove those claims. Does a pub function have a proved require?"
  exit 1
fi
