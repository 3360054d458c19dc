#!/bin/sh
# Tests the built program, $PROGRAM, where a search has to run its whole course.
set -eu

# Only four different problems fit these limits, so a set of five prints nothing.
"$PROGRAM" --size 2 --max-number 1 --sheets 4 free > out
test "$(grep -c '^Sheet' out)" = 4

code=0
"$PROGRAM" --size 2 --max-number 1 --sheets 5 free > out 2> err || code=$?
test "$code" = 1
test ! -s out
grep -qF 'filled only 4 of 5 sheets, and then found no new free problem within the limits' err

# These limits would allow more problems if a sheet could state the value of y.
expect_only() {
  code=0
  "$PROGRAM" --size 2 --max-number 2 --sheets $(($1 + 1)) "$2" > out 2> err || code=$?
  test "$code" = 1
  test ! -s out
  grep -qF "filled only $1 of $(($1 + 1)) sheets" err
}

expect_only 20 swap
expect_only 12 swap+fraction

# No problem at all fits these, so fewer sheets wouldn't help.
code=0
"$PROGRAM" --size 20 --max-number 1 plain > out 2> err || code=$?
test "$code" = 1
test ! -s out
grep -q 'filled only 0 of 30 sheets, .*; raise --max-number or lower --size$' err

# These lessons need a size of 3, so a lower one would only be refused.
code=0
"$PROGRAM" --max-number 3 fraction+free+free > out 2> err || code=$?
test "$code" = 1
test ! -s out
grep -q 'filled only 0 of 30 sheets, .*; raise --max-number or choose other lessons$' err

# A set that couldn't be written isn't reported as a success.
if [ -w /dev/full ]; then
  code=0
  "$PROGRAM" plain > /dev/full 2> err || code=$?
  test "$code" = 3
  grep -qF 'the output is incomplete' err

  code=0
  printf 'x = 1\ny = 2\n' | "$PROGRAM" --work > /dev/full 2> err || code=$?
  test "$code" = 3
  grep -qF 'the output is incomplete' err
fi

# One scaling, alone or with another lesson, fills thirty sheets within ten seconds, with
# checks or without.
for size in 2 3 4; do
  others='+fraction +contradiction'
  test $size = 2 || others="$others +swap +free +scale"
  for other in '' $others; do
    for check in '' --check; do
      timeout 10 "$PROGRAM" --size $size $check "scale$other" > out
      test "$(grep -c '^Sheet' out)" = 30
    done
  done
done
