#!/bin/sh
# Follows README.md as a new user would. It adds the package to a new program, and checks that each
# example prints the text that's shown after it.
set -e
package=$PWD
work=$(mktemp -d)
trap 'rm -rf "$work"' EXIT
cd "$work"
awk '
  /^```stet$/ { file = ++examples ".stet"; next }
  /^```text$/ { file = examples ".expected"; next }
  /^```$/ { file = "" }
  file { print > file }
' "$package/README.md"

stet new pile tool empty
cd pile
stet add "$package" local/cellset
for example in ../*.stet; do
  cp "$example" src/main.stet
  stet run > ../printed
  diff "${example%.stet}.expected" ../printed
done
