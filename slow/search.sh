#!/bin/sh
# Tests the time and memory that the search for a cause takes, on each kind of large problem that is
# solved at once. The gate doesn't run it, so use: PROGRAM=tmp/counting slow/search.sh
#
# Whether 20 seconds is enough depends on the machine. The two requests with 5,000 distinct items and
# "at least 1 at most 200" have taken from 9 seconds to over 30, and fail here with 124 if they overrun.
set -eu
export STET_MEMORY=2G
failures=0

# In each of these, the limits leave a short working, and loosening them leaves a vast one. The answer
# is too large to stop a count early. Takes the items, their kind, the boxes and a loose maximum.
expect_with_tight_limits() {
  share=$(($1 / $3))
  for box_kind in identical distinct; do
    for limit in "at least $share" "exactly $share" "at least $share at most $4"; do
      request="$1 $2 items into $3 $box_kind boxes $limit answer 9999 choose 4999"
      code=0
      output=$(timeout 20 "$PROGRAM" check "$request" 2>&1) || code=$?
      if [ "$code" != 1 ] || ! echo "$output" | grep -qF 'The answer is'; then
        echo "$request: expected 1 and the right answer, but got $code"
        failures=$((failures + 1))
      fi
    done
  done
}

expect_with_tight_limits 5000 identical 5000 4999
expect_with_tight_limits 5000 distinct 5000 200
expect_with_tight_limits 1000000 identical 1000000 999999
expect_with_tight_limits 4000000000 identical 2 3999999999

test "$failures" = 0
