#!/bin/sh
# Adds the package to a new program, and proves and runs the README's examples there. A `proved
# require` on a `pub` function can pass in the package and still fail in a program that imports it.
set -eu

package=$PWD
scratch=$(mktemp -d)
trap 'rm -rf "$scratch"' EXIT

cd "$scratch"
stet new importer tool empty
cd importer
stet add "$package" me/graphdistance
rm -f src/*.tests

# Prints one of the README's blocks, given its language and its number among those.
block() {
  awk -v fence="\`\`\`$1" -v wanted="$2" '
    /^```$/ { inside = 0 }
    inside { print }
    $0 == fence { inside = (++seen == wanted) }
  ' "$package/README.md"
}

# Each example has to print what the README shows after it.
for example in 1 2 3; do
  block stet $example > src/main.stet
  block text $example > "$scratch/shown"
  stet prove
  stet run src/main.stet > "$scratch/printed"
  diff "$scratch/shown" "$scratch/printed"
done
