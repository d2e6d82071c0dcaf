#!/bin/sh
# Releases programs that import the package and have claims of their own, each in a new project. Run
# it from the package's folder.
# - One in slow/importers has to be released, and print what its `// Prints:` comments say.
# - One in slow/refused has to be refused, for just the claim that's marked `// Refused`.
set -eu

work=$(mktemp -d)
trap 'rm -rf "$work"' EXIT

# A user's machine has none of the proofs that this one has found.
export STET_CACHE="$work/cache"

is_released() {
  printed=$(test/importer.sh "$1" 2>"$work/log") || return 1
  echo "It printed: $printed" >>"$work/log"
  [ "$printed" = "$(sed -n 's|.*// Prints: ||p' "$1")" ]
}

is_refused() {
  line=$(grep -n '// Refused$' "$1" | cut -d: -f1)
  ! test/importer.sh "$1" >"$work/log" 2>&1 &&
    grep -Eq "^release: FAILED: the claim at src/main.stet:$line isn't proved\.$" "$work/log" &&
    ! grep -q 'deps/me\.settrie/' "$work/log"
}

status=0
check() {
  if "$1" "$2"; then
    echo "passed: $2"
  else
    cat "$work/log"
    echo "FAILED: $2"
    status=1
  fi
}

for program in slow/importers/*.stet.txt; do check is_released "$program"; done
for program in slow/refused/*.stet.txt; do check is_refused "$program"; done
exit $status
