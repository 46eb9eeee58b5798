#!/bin/sh
# Tests the output and exit codes of the built program, $PROGRAM. It runs in an empty folder.
set -eu

# Takes an exit code, a line that has to be printed, and then the program's arguments.
expect() {
  expected_code=$1
  expected_line=$2
  shift 2
  code=0
  "$PROGRAM" "$@" > out 2>&1 || code=$?
  if [ "$code" != "$expected_code" ] || ! grep -qxF -- "$expected_line" out; then
    echo "$*: expected $expected_code and '$expected_line', but got $code: $(head -c 2000 out)"
    exit 1
  fi
}

expect 0 'Here is an example.' help
expect 2 'The request ends too soon.' solve 5
expect 2 'I did not understand word 2.' solve "$(printf '\377')"
expect 0 'The answer is 6 ways.' solve ٥ identical items into ٣ distinct boxes at least ١
expect 0 'So the answer is 150 ways.' steps 5 distinct items into 3 distinct boxes at least 1
expect 0 'Your answer of 21 is correct.' check 5 identical items into 3 distinct boxes answer 21
expect 1 'You may have treated the boxes as identical, but they are distinct.' \
  check 52 distinct items into 4 distinct boxes exactly 13 answer 2235197406895366368301560000

# The largest terms, and a formula of 20,001 terms.
stated='5 identical items into 3 distinct boxes'
expect 0 'That is the whole formula, which is 21.' check "$stated" answer \
  21 divided by 10000 to the power 10000 divided by 10000 factorial times 10000 choose 5000 \
  times 5000 factorial times 5000 factorial times 100 to the power 10000 times 100 to the power 10000
expect 0 'That is the whole formula, which is 21.' check "$stated" answer \
  21 $(yes divided by 2 times 2 | head -n 10000)
test "$(grep -c '^Then ' out)" -eq 20000

# Identical items are tried while they take at most two million steps.
expect 1 'You may have treated the items as identical, but they are distinct.' \
  check 2 distinct items into 666666 distinct boxes at most 1 answer 222221444445
expect 1 'None of the altered assumptions that I tried gives your number.' \
  check 2 distinct items into 700000 distinct boxes at most 1 answer 244999650000

# The partitions of 1,000.
expect 0 'The answer is 24,061,467,864,032,622,473,692,149,727,991 ways.' \
  solve 1000 identical items into 1000 identical boxes

# The tenth Bell number, counted again by other tools.
expect 0 'The answer is 115,975 ways.' list 10 distinct items into 10 identical boxes first 200000
test "$(grep -c '^Case ' out)" -eq 115975
test "$(grep '^Case ' out | cut -d. -f2- | LC_ALL=C sort -u | wc -l)" -eq 115975

expect 0 'Here is the full list, with 3 cases.' \
  list 3 identical items into 281474976710656 identical boxes

# Takes a line's number and its words, which have to come through a pipe before the slow work that
# follows. That work is stopped once they have.
expect_promptly() {
  line_number=$1
  expected_line=$2
  shift 2
  rm -f pipe
  mkfifo pipe
  timeout 10 "$PROGRAM" "$@" > pipe &
  line=$(sed -n "$line_number{p;q;}" pipe)
  kill $! 2> /dev/null || true
  wait $! 2> /dev/null || true
  if [ "$line" != "$expected_line" ]; then
    echo "$*: expected '$expected_line' at once, but got '$line'"
    exit 1
  fi
}

expect_warning() { expect_promptly 3 'This problem is large, so it may take a while.' "$@"; }

expect_warning solve 5000 distinct items into 10 distinct boxes at least 2
expect_warning solve 20000 distinct items into 4000000000 distinct boxes at most 1
expect_warning list 1000 distinct items into 1000000 distinct boxes first 20000
expect_warning check 5000 identical items into 50 distinct boxes at least 2000 \
  answer "$(printf '1%0300d' 0)"

# The search for a cause takes over a minute here, and the verdict and the answer don't wait for it.
expect_promptly 6 'The answer is 0 ways.' \
  check 5000 identical items into 50 distinct boxes at least 2000 answer "$(printf '1%0300d' 0)"

# A wrong method takes little memory for a total that is far larger than the stated problem's working.
for request in \
  'check 2000 distinct items into 1000 identical boxes exactly 2 answer 7' \
  'check 5000 identical items into 5000 distinct boxes at least 1 answer 7'
do
  (
    export STET_MEMORY=100M
    expect 1 'None of the altered assumptions that I tried gives your number.' "$request"
  )
done

# A request that can't fit in memory ends in plain sentences.
expect 3 'I had to stop, because this request needs too much memory.' \
  list 2 distinct items into 281474976710656 distinct boxes box 281474976710656 at most 1

# So does each kind of work that grows bit by bit, without first taking the machine's memory. The
# time limit protects the machine if it does go on growing.
for request in \
  'solve 3 distinct items into 4000000000 distinct boxes at most 2' \
  'solve 4000000000 identical items into 2 distinct boxes at most 3000000000' \
  'steps 100000 distinct items into 1000 distinct boxes' \
  'check 4000000000 identical items into 3 identical boxes answer 7' \
  'list 4000000000 distinct items into 1 distinct box' \
  'list 30 distinct items into 2 distinct boxes first 1000000000'
do
  code=0
  STET_MEMORY=100M timeout 5 "$PROGRAM" "$request" > out 2>&1 || code=$?
  if [ "$code" != 3 ] || [ "$(tail -n 1 out)" != 'Try again with smaller numbers.' ]; then
    echo "$request: expected it to stop within its memory, but got $code: $(head -c 2000 out)"
    exit 1
  fi
done

# A formula is worked out within the same memory, though that comes before anything is said.
code=0
STET_MEMORY=16M timeout 20 "$PROGRAM" check "$stated" answer \
  1 $(yes times 10000 to the power 10000 | head -n 2000) > out 2> errors || code=$?
test "$code" = 3
test ! -s out
test "$(tail -n 1 errors)" = 'Try again with smaller numbers.'
