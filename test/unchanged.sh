#!/bin/sh
# Teachers already have the sheets that $PROGRAM prints for these requests, so their problems and
# workings mustn't change. The checksums leave out the pages' headings.
set -eu

expect_checksum() {
  checksum=$1
  shift
  "$PROGRAM" "$@" > out
  test "$(grep -v ' of set ' out | cksum | cut -d ' ' -f 1)" = "$checksum"
}

expect_checksum 1441469326 \
  plain swap fraction free contradiction swap+fraction swap+free swap+contradiction
expect_checksum 191052595 \
  --size 2 --set 2 plain fraction free fraction+free contradiction
expect_checksum 3634440862 \
  --size 4 --max-number 6 swap+swap+fraction swap+swap+free swap+fraction+free+free
expect_checksum 740515424 \
  --size 2 scale scale+fraction scale+contradiction
expect_checksum 438568617 \
  scale scale+free swap+scale
expect_checksum 3416356884 \
  --check plain fraction free scale contradiction
