#!/bin/sh
# Releases and runs a program that imports the package, as a user would. A release proves parts of
# the package again for the importer's own types, so it can fail where the package's own proofs pass.
set -eu

package=$PWD
work=$(mktemp -d)
trap 'rm -rf "$work"' EXIT

mkdir -p "$work/settrie" "$work/app/src"
cp "$package"/*.stet "$work/settrie"
if [ -d "$package/proofs" ]; then cp -R "$package/proofs" "$work/settrie"; fi

cd "$work/app"
cp "$package/package.stet" .
cp "$package/test/importer/main.stet.txt" src/main.stet
stet add ../settrie me/settrie
stet release
out/main
