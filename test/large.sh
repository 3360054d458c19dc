#!/bin/sh
# Runs the built program, $PROGRAM, on requests far larger than a class needs.
set -eu

most=9223372036854775807

expect_keys() {
  count=$1
  shift
  timeout 60 "$PROGRAM" --sheets "$count" --print keys "$@" > out
  test "$(grep -c '^Key to sheet' out)" = "$count"
}

expect_keys 20000 plain
expect_keys 30 --size 15 swap+fraction+free

# Small numbers give only some hundreds of these, so the search has to keep moving to larger ones.
expect_keys 50000 --size 2 --max-number $most --max-denominator $most free

expect_keys 20000 scale
expect_keys 30 --size 15 swap+scale+fraction+free

expect_keys 20000 --check plain
test "$(grep -c '^  Check with' out)" = 20000
expect_keys 30 --check --size 15 swap+scale+fraction+free

# The equations x_1 + ... + x_k = k, for each k, take the most eliminations that their size allows.
awk 'BEGIN { for (k = 1; k <= 150; k++) { left = left (k > 1 ? " + " : "") "x_" k; print left " = " k } }' > problem
timeout 60 "$PROGRAM" --work --max-number 150 < problem > out
tail -n 1 out | grep -qx '  11,175 operations: 11,175 eliminations'
timeout 60 "$PROGRAM" --work --check --max-number 150 < problem > out
tail -n 1 out | grep -qx '    R150:  (1)\( + (1)\)\{149\} = 1\( + 1\)\{149\} = 150'
