#!/bin/sh
# Runs each whole program in README.md twice, so that the one which restarts finds its save.
set -eu
rm -rf tmp/readme
mkdir -p tmp/readme
awk '
  /^```stet/ { file = "tmp/readme/example_" ++count ".stet"; next }
  /^```/ { file = "" }
  file { sub("local/reservoir", "reservoir"); print > file }
' README.md

cd tmp/readme
for example in $(grep -l '^fn main' example_*.stet); do
  stet build "$example" --dev -o program
  ./program >> printed
  ./program >> printed
done

grep 'Of 1000 so far: ' printed
grep 'Of 2000 so far: ' printed
grep 'Of 5310 in all: ' printed
grep 'Kept 10 of 10000: ' printed
grep 'Saved 2 calls' printed
