#!/bin/sh
# Adds the package to a new program, as README.md says to, and runs and proves its examples there.
# A `proved require` on a `pub` function would make that program prove the solver again.
set -eu

package=$PWD
work=$(mktemp -d)
trap 'rm -rf "$work"' EXIT

# Prints the lines of README.md's nth block in this language.
block() {
  awk -v opening='```'"$1" -v n="$2" '
    $0 == "```" { inside = 0 }
    inside { print }
    $0 == opening && ++count == n { inside = 1 }
  ' "$package/README.md"
}

stet new "$work/exams" tool empty > /dev/null
cd "$work/exams"
stet add "$package" local/colouring
for n in 1 2 3; do
  block stet "$n" > src/main.stet
  block text "$n" > "$work/expected"
  stet run src/main.stet | diff "$work/expected" -

  stet prove > "$work/proved" 2>&1 || { cat "$work/proved"; exit 1; }
  if grep '^Proved' "$work/proved"; then
    echo "the example has no claims, so it should have nothing to prove"
    exit 1
  fi
done
