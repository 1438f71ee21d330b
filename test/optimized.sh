#!/bin/sh
# Runs the checks of time and memory on the build that users get. The one that `stet test` makes of
# a script gets huge pages, which would hide a few wasted megabytes.
set -e
for script in distance memory timed/picks timed/ranges timed/patterns; do
  program="tmp/$(basename "$script")"
  stet build "test/$script.stet" -o "$program"
  "$program"
done
