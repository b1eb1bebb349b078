#!/bin/sh
# README.md's examples run as they're shown, and print what their comments say.
set -eu

package=$PWD
program=$(mktemp -d)
trap 'rm -rf "$program"' EXIT
cd "$program"
stet new . tool empty
stet add "$package" games/symmetry

# An example that starts with an import is a whole program. The others carry on from one another.
printf 'import games/symmetry { Board, Move, Position, Symmetries }\nfn main() {\n' > src/example_parts.stet
awk '
  /^```stet$/ {
    getline
    indent = /^import / ? "" : "  "
    file = "src/example_" (indent == "" ? NR : "parts") ".stet"
  }
  /^```$/ { file = "" }
  file != "" { print indent $0 >> file }
' "$package/README.md"
echo '}' >> src/example_parts.stet

for example in src/example_*.stet; do
  sed -n 's|^ *Console\.print(.*)  *// ||p' "$example" > promised
  test -s promised
  stet run "$example" > printed
  diff promised printed
done
