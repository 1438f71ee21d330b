#!/bin/sh
# Runs the checks of time and memory on the builds that users get, with and without AVX-512. The one
# that `stet test` makes of a script gets huge pages, which would hide a few wasted megabytes.
set -e
for script in billion distance memory timed/picks timed/slowest timed/ranges timed/patterns; do
  for flag in "" --no-avx512; do
    echo "== $script $flag"
    program="tmp/$(basename "$script")$flag"
    stet build "test/$script.stet" $flag -o "$program"
    "$program"
  done
done
