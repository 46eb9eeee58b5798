#!/bin/sh
# Tests the time and memory that $PROGRAM takes to look for a cause, on large problems.
set -eu
export STET_MEMORY=2G
failures=0

# Takes a wrong answer's request, and words that have to be printed. A check may take about ten
# seconds, and is given twice that, since the machine may be busy.
expect() {
  code=0
  timeout 20 "$PROGRAM" check "$1" > out 2>&1 || code=$?
  if [ "$code" != 1 ] || ! grep -qF -- "$2" out; then
    echo "$1: expected 1 and '$2', but got $code: $(tail -n 2 out | head -c 200)"
    failures=$((failures + 1))
  fi
}

expect '5000 identical items into 5000 distinct boxes at least 1 answer 9999 choose 4999' \
  'The answer is 1 way.'
expect '2000 identical items into 2000 distinct boxes at least 1 answer 3999 choose 1999' \
  'The answer is 1 way.'
expect '1000000 identical items into 2 distinct boxes answer 1000000' \
  'None of the altered assumptions that I tried gives your number.'
expect '1000000 identical items into 2 distinct boxes exactly 500000 answer 2' \
  'You may have multiplied by the orders of the boxes.'

# Here the wrong methods need vast counts too. slow/search.sh has more problems of this kind.
for box_kind in identical distinct; do
  expect "1000000 identical items into 1000000 $box_kind boxes at least 1 answer 9999 choose 4999" \
    'The answer is 1 way.'
done

# A cause is still found in a version that has many items, but takes only a second or two.
expect '1000000 identical items into 2 distinct boxes answer 999999' \
  'You may have assumed that no box can be empty.'
expect '1400 identical items into 1400 distinct boxes at least 1 answer 2799 choose 1399' \
  'You may have left out the minimum, and allowed empty boxes.'
expect '5000 identical items into 5000 distinct boxes at least 1 answer 5000 factorial' \
  'You may have treated the items as distinct, but they are identical.'
expect '10000 identical items into 10 distinct boxes answer 10 to the power 10000' \
  'You may have treated the items as distinct, but they are identical.'

test "$failures" = 0
