#!/bin/sh
# Checks that keeping the counts adds at most a quarter to the loads of avalanche.stet and
# billion.stet, with and without AVX-512. It compares the package with a copy that never updates its
# counts. The two take turns in short runs, so the machine's other work slows both alike.
set -e
copy=$(mktemp -d)
trap 'rm -rf "$copy"' EXIT
cp -R ./*.stet proofs test "$copy"
grep -vF 'count = u32(Int(count) + change)' counts.stet > "$copy/counts.stet"
if [ $(($(wc -l < counts.stet) - $(wc -l < "$copy/counts.stet"))) -ne 2 ]; then
  echo "couldn't find the two updates in Counts.add" >&2
  exit 1
fi

for flag in "" --no-avx512; do
  stet build test/timed/upkeep.stet $flag -o tmp/upkeep
  (cd "$copy" && stet build test/timed/upkeep.stet $flag -o tmp/upkeep)
  for load in avalanche billion; do
    for _ in $(seq 41); do
      with=$(tmp/upkeep $load)
      without=$("$copy/tmp/upkeep" $load)
      [ "${with#* }" = "${without#* }" ] || { echo "the answers differ" >&2; exit 1; }
      echo $((100 * ${with% *} / ${without% *}))
    done > "$copy/percents"
    median=$(sort -n "$copy/percents" | sed -n 21p)
    echo "$load $flag: $median% of its time without the counts"
    [ "$median" -le 125 ] || { echo "the limit is 125%" >&2; exit 1; }
  done
done
