#!/bin/sh
# Runs the largest example in README.md's account of memory, which is too slow for a test.
set -eu

scratch=$(mktemp -d)
trap 'rm -rf "$scratch"' EXIT

stet build bench/memory.stet -o "$scratch/memory"
"$scratch/memory"
