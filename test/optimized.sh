#!/bin/sh
# Runs the checks of time and memory on the build that users get. The one that `stet test` makes of
# a script gets huge pages, which would hide a few wasted megabytes.
set -e
for name in distance memory; do
  stet build "test/$name.stet" -o "tmp/$name"
  "tmp/$name"
done
