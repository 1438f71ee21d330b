#!/bin/sh
# Checks that no loop in loads/ takes over 5% longer than it did at an earlier commit, with or
# without AVX-512. Run it from the package's folder, on a quiet machine:
#
#     slow/compare.sh COMMIT [slow/loads/NAME.stet ...]
#
# Each load is built as a user's program would be, once with that commit and once with the files as
# they are now. Single runs vary too much to compare, so the two take turns, and this goes by the
# median of the new time over the old. Two builds of the same code come within about 2%.
set -e
turns=200
limit=1.05

commit=${1:?name a commit to compare with}
shift
[ $# -gt 0 ] || set -- $(grep -l '^fn main' slow/loads/*.stet)
package=$PWD
work=$(mktemp -d)
trap 'rm -rf "$work"' EXIT

# Prints a command's output only if it fails.
quietly() { "$@" > "$work/log" 2>&1 || { cat "$work/log" >&2; exit 1; }; }

# Makes the program $1, which imports the package in the folder $2.
make_program() (
  quietly stet new "$work/$1" tool empty
  cp slow/loads/report.stet "$work/$1/src"
  cd "$work/$1"
  quietly stet add "$2" local/cellset
)

# Builds the load $2 as the program $1, with the flag $3.
build() (
  sed 's|^import cellset|import local/cellset|' "$2" > "$work/$1/src/main.stet"
  cd "$work/$1"
  quietly stet build $3
)

mkdir "$work/earlier"
git archive -o "$work/earlier.tar" "$commit"
tar -xf "$work/earlier.tar" -C "$work/earlier"
make_program old "$work/earlier"
make_program new "$package"

status=0
for load in "$@"; do
  for flag in "" --no-avx512; do
    build old "$load" $flag
    build new "$load" $flag
    : > "$work/old.times"
    : > "$work/new.times"
    for _ in $(seq $((turns / 2))); do
      for version in old new new old; do "$work/$version/tmp/main" >> "$work/$version.times"; done
    done

    for loop in $(awk '!seen[$1]++ { print $1 }' "$work/new.times"); do
      median=$(
        paste "$work/old.times" "$work/new.times" \
          | awk -v loop="$loop" '$1 == loop { printf "%.3f\n", $4 / $2 }' \
          | sort -n | sed -n "$((turns / 2))p"
      )
      verdict=$(awk "BEGIN { if ($median > $limit) print \"too slow\" }")
      printf '%-12s %-18s %-12s %s %s\n' "$(basename "$load" .stet)" "$loop" "$flag" "$median" "$verdict"
      [ -z "$verdict" ] || status=1
    done
  done
done

exit $status
