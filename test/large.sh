#!/bin/sh
# Runs the built program, $PROGRAM, on requests far larger than a class needs.
set -eu

most=9223372036854775807

expect_keys() {
  count=$1
  shift
  timeout 60 "$PROGRAM" --sheets "$count" --print keys "$@" > out
  test "$(grep -c '^Key to sheet' out)" = "$count"
}

expect_keys 20000 plain
expect_keys 30 --size 15 swap+fraction+free

# Small numbers give only some hundreds of these, so the search has to keep moving to larger ones.
expect_keys 50000 --size 2 --max-number $most --max-denominator $most free
