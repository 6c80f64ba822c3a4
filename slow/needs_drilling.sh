#!/bin/sh
# Tries every aim, to check that the two shifts with a drill can't be finished without it. Each has a
# crew of two, so there's nobody to pass a sack through. Run it from the project's top.
set -eu
stet build slow/search.stet

# Takes a route that an order needs, a shift, and bores that open that route.
check() {
  route=$1 shift_title=$2
  shift 2
  tmp/search "$shift_title" > tmp/undrilled.txt
  tmp/search "$shift_title" "$@" > tmp/drilled.txt
  cat tmp/undrilled.txt tmp/drilled.txt
  if grep -q "$route: [1-9]" tmp/undrilled.txt; then
    echo "$shift_title has a way to get $route without drilling." >&2
    exit 1
  fi
  grep -q "$route: [1-9]" tmp/drilled.txt
}

check "opal from Dara to Cruz" "Lighten the load" 8.0,-1.0
check "ice from Ada to Eli" "Straight through" 1.6,-3.5 1.0,-1.8 -0.3,1.5 -0.6,3.6
echo "Both shifts need drilling."
