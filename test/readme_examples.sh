#!/bin/sh
# Runs each of README.md's examples in a new program, as a user would, and checks that it prints
# what's shown under it.
set -eu

package=$PWD
work=$(mktemp -d)
trap 'rm -rf "$work"' EXIT
cd "$work"

# Each block of Stet goes to N.stet, and the block of text that follows it to N.text.
awk '
  /^```stet/ { count += 1; file = count ".stet"; next }
  /^```text/ { file = count ".text"; next }
  /^```/     { file = ""; next }
  file       { print > file }
' "$package/README.md"

stet new app tool empty
cd app
stet add "$package" shapes/outlines
for example in ../*.stet; do
  cp "$example" src/main.stet
  stet run > ../printed
  diff "${example%.stet}.text" ../printed
done
