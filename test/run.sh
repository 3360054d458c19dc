#!/bin/sh
# Tests the built program, $PROGRAM, where a search has to run its whole course.
set -eu

# Runs the program, and expects this exit code and a complaint that matches this pattern.
expect_complaint() {
  expected=$1 pattern=$2
  shift 2
  code=0
  "$PROGRAM" "$@" 2> err || code=$?
  test "$code" = "$expected"
  grep -q "$pattern" err
}

# Expects the search to give up with such a complaint, and to print nothing.
expect_shortfall() {
  expect_complaint 1 "$@" > out
  test ! -s out
}

# Only four different problems fit these limits, so a set of five prints nothing.
"$PROGRAM" --size 2 --max-number 1 --sheets 4 free > out
test "$(grep -c '^Sheet' out)" = 4
expect_shortfall 'filled only 4 of 5 sheets, and then found no new free problem within the limits' \
  --size 2 --max-number 1 --sheets 5 free

# These limits would allow more problems if a sheet could state the value of y.
expect_shortfall 'filled only 20 of 21 sheets' --size 2 --max-number 2 --sheets 21 swap
expect_shortfall 'filled only 12 of 13 sheets' --size 2 --max-number 2 --sheets 13 swap+fraction

# No problem at all fits these, so fewer sheets wouldn't help.
expect_shortfall 'filled only 0 of 30 sheets, .*; raise --max-number or lower --size$' \
  --size 20 --max-number 1 plain

# These lessons need a size of 3, so a lower one would only be refused.
expect_shortfall 'filled only 0 of 30 sheets, .*; raise --max-number or choose other lessons$' \
  --max-number 3 fraction+free+free

# A set that couldn't be written isn't reported as a success.
if [ -w /dev/full ]; then
  expect_complaint 3 'the output is incomplete' plain > /dev/full
  printf 'x = 1\ny = 2\n' | expect_complaint 3 'the output is incomplete' --work > /dev/full
fi

# One scaling, alone or with another lesson, fills thirty sheets within ten seconds, with
# checks or without.
for size in 2 3 4; do
  others='+fraction +contradiction'
  test $size = 2 || others="$others +swap +free +scale"
  for other in '' $others; do
    for check in '' --check; do
      timeout 10 "$PROGRAM" --size $size $check "scale$other" > out
      test "$(grep -c '^Sheet' out)" = 30
    done
  done
done
