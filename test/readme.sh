#!/bin/sh
# Runs the example in README.md, and checks that it prints just what's shown there.
set -eu

walls() { "$PROGRAM" "$@"; }

# A command starts with "$ ", and goes on after a backslash. The other lines are what it prints.
awk '
  /^```/ { is_example = /console/; next }
  !is_example { next }
  goes_on || sub(/^\$ /, "") { print > "commands"; goes_on = /\\$/; next }
  { print > "expected" }
' "$(dirname "$0")/../README.md"

. ./commands > printed
diff expected printed
grep -q '^Final hanging plan' printed
