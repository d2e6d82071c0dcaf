#!/bin/sh
# Follows "Try it" in README.md, on a copy of the package, and expects just the output that it shows.
set -eu

readme=$PWD/README.md
work=$(mktemp -d)
trap 'rm -rf "$work"' EXIT

# Prints the nth block of code in a language.
block() {
  awk -v fence='```'"$1" -v nth="$2" '
    /^```/ { inside = $0 == fence && ++seen == nth; next }
    inside' "$readme"
}

mkdir "$work/settrie"
cp -R ./*.stet proofs "$work/settrie"
cd "$work/settrie"

eval "$(block sh 1)" >&2
block stet 1 >src/main.stet
eval "$(block sh 2)" >"$work/printed"
block text 1 | diff - "$work/printed"
