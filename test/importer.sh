#!/bin/sh
# Adds the package to a new program, and proves and runs the README's examples there. A `proved
# require` on a `pub` function can pass in the package and still fail in a program that imports it.
set -eu

package=$PWD
scratch=$(mktemp -d)
trap 'rm -rf "$scratch"' EXIT

cd "$scratch"
stet new importer tool empty
cd importer
stet add "$package" me/graphdistance
rm -f src/*.tests

# Takes the example's number, and reads what it should print.
expect_example() {
  cat > "$scratch/expected"
  awk -v wanted="$1" '
    /^```$/ { inside = 0 }
    inside { print }
    /^```stet$/ { inside = (++seen == wanted) }
  ' "$package/README.md" > src/main.stet

  stet prove
  stet run src/main.stet > "$scratch/printed"
  diff "$scratch/expected" "$scratch/printed"
}

expect_example 1 <<'END'
exactly 6
remove edge 1-2 (single)
relabel node 1 (C to N)
remove node 2 (O)
Nearest:
1: exactly 1
END

expect_example 2 <<'END'
beyond
Within 1: 2
Within 2: [1, 2]
Nearest within 2:
[2, 1]
END

expect_example 3 <<'END'
exactly 2
add node 2 (ship)
add edge 0-2 (next)
END
