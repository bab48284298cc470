#!/bin/sh
# A record can be changed in the ways that the pages call safe, and its old save is still restored.
. test/support/releases.sh

# With these fields and this line for Request, and after vouching, the save has to come back so.
expect_sample() {
  change_to "data Request { $2 }
$3"
  { vouch && stet run; } > log 2>&1 || stop "this didn't run: $2"
  grep -qxF "$1" log || stop "this didn't restore $1: $2"
}

renaming=$(phrase_with 'url as')
dropping=$(phrase_with 'removed =')

# That's so whether the record was declared as the pages say, or with no line.
for first_line in "$line" ''; do
  release "$record
$first_line" 'Uniform<Request>' "$request"

  expect_sample '[Request { id: 1, path: "/a", ms: some(5), size: 0 }]' \
    'id: Int, path: Text = "", ms: Int?, size: Int = 0' "$first_line"
  expect_sample '[Request { ms: some(5), id: some(1), path: "/a" }]' \
    'ms: Int?, id: Int?, path: Text = ""' "$first_line"
  expect_sample '[Request { id: 1, url: "/a", ms: some(5) }]' \
    'id: Int, url: Text = "", ms: Int?' "$renaming"
  expect_sample '[Request { id: 1, ms: some(5) }]' 'id: Int, ms: Int?' "$dropping"
done
