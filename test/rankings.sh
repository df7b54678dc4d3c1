#!/bin/sh
# Times large rankings in a built program, since tests aren't optimized and have a simulated clock.
set -eu

scratch=$(mktemp -d)
trap 'rm -rf "$scratch"' EXIT

stet build bench/rankings.stet -o "$scratch/rankings"
"$scratch/rankings"
