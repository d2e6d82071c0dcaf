#!/bin/sh
# Releases and runs a program that imports the package, as a user would. A release proves parts of
# the package again for the importer's own types, so it can fail where the package's own proofs pass.
# It takes the program's path, and by default tries one that has no claims.
set -eu

package=$PWD
work=$(mktemp -d)
trap 'rm -rf "$work"' EXIT

mkdir -p "$work/settrie" "$work/app/src"
cp "$package"/*.stet "$work/settrie"
if [ -d "$package/proofs" ]; then cp -R "$package/proofs" "$work/settrie"; fi

cd "$work/app"
cp "$package/package.stet" .
cp "$package/${1:-test/importer/main.stet.txt}" src/main.stet
stet add ../settrie me/settrie >&2
stet release >&2
out/main
