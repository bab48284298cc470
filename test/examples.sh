#!/bin/sh
# Runs each whole program on the user's pages twice, so that the one which restarts finds its save.
. test/support/program.sh

for example in $(grep -l '^fn main' examples/*); do
  cp "$example" src/main.stet
  stet build --dev -o example > log 2>&1 || stop "$example wasn't built"
  { ./example && ./example; } >> printed 2> log || stop "$example failed"
done

grep 'Picked 10 rows and 10 files: ' printed
grep 'Of 1000 so far: ' printed
grep 'Of 2000 so far: ' printed
grep 'Of 5310 in all: ' printed
grep 'Kept 10 of 10000: ' printed
grep 'Saved 2 calls' printed
