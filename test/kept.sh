#!/bin/sh
# A seed keeps its arcs from one version to the next, unless they broke a rule. Each number is a
# checksum of the dots on those seeds' maps.
set -eu

expect_dots() {
  wanted=$1
  shift
  for seed in "$@"; do
    "$PROGRAM" "$seed" > card.svg
    sed '/SEATING PLAN/,$d' card.svg | grep -o "cx='[^']*' cy='[^']*' r='4.1'"
  done > dots

  [ "$(cksum < dots | cut -d ' ' -f 1)" = "$wanted" ] || { echo "other arcs among: $*"; exit 1; }
}

expect_dots 1729929369 7
expect_dots 633367970 42
expect_dots 1404539433 254
expect_dots 3790954365 4963

# Of the first 50, four had a dot on another child's hollow, or within half a pixel of it.
expect_dots 461257320 $(seq 0 49 | grep -vxE '10|17|28|34')

# These have little room around the tree for its inset.
expect_dots 840874778 214 863 5284
