#!/bin/sh
# Runs each program in README.md as a new user would, and checks that it prints what's shown there.
set -eu

package=$PWD
work=$(mktemp -d)
trap 'rm -rf "$work"' EXIT
cd "$work"

# Each stet block is a program, and the text block after it is its output.
awk '
  /^```stet$/ { file = "example_" (++count) ".stet"; next }
  /^```text$/ { file = "example_" count ".txt"; next }
  /^```/ { file = ""; next }
  file { print > file }
' "$package/README.md"

stet new wells tool empty
cd wells
stet add "$package" lab/readings

for program in ../example_*.stet; do
  cp "$program" src/main.stet
  stet run > ../printed.txt
  diff "${program%.stet}.txt" ../printed.txt
done
