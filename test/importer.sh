#!/bin/sh
# Adds the package to a new program, and proves and runs the README's example there. A `proved
# require` on a `pub` function can pass in the package and still fail in a program that imports it.
set -eu

package=$PWD
scratch=$(mktemp -d)
trap 'rm -rf "$scratch"' EXIT

cd "$scratch"
stet new importer tool empty
cd importer
stet add "$package" me/graphdistance
rm -f src/*.tests
sed -n '/^```stet$/,/^```$/p' "$package/README.md" | grep -v '^```' > src/main.stet

stet prove
stet run src/main.stet > "$scratch/printed"
diff - "$scratch/printed" <<'END'
exactly 6
remove edge 1-2 (single)
relabel node 1 (C to N)
remove node 2 (O)
Nearest:
1: exactly 1
END
