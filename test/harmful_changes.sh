#!/bin/sh
# Wherever a sampler holds a record, every change that could harm an old save stops the build, even
# after vouching for the package's type.
. test/support/releases.sh

# With these fields for Request, the error has to have these words.
expect_stop() {
  change_to "data Request { $2 }
$others"
  ! vouch > log 2>&1 || stop "vouching got this through in $sampler: $2"
  ! stet build --dev > log 2>&1 || stop "this was built in $sampler: $2"
  grep old-bytes log | grep -qF "$1" || stop "in $sampler, the error doesn't say $1: $2"
}

# Takes a sampler's type, what it's offered, and any declarations besides Request.
try_changes() {
  others=${3-}
  release "$record
$others" "$1" "$2"

  expect_stop Request.path 'id: Int, url: Text = "", ms: Int?'
  expect_stop Request.path 'id: Int, ms: Int?'
  expect_stop Request.ms 'id: Int, path: Text = "", ms: Duration?'
  expect_stop Request.ms 'id: Int, path: Text = "", ms: Int'
  expect_stop Request.size 'id: Int, path: Text = "", ms: Int?, size: Int'

  # For a narrower type, the error shows a value that no longer fits.
  expect_stop 'Request { id: -1,' 'id: u8, path: Text = "", ms: Int?'
}

try_changes 'Uniform<Request>' "$request" "$line"
try_changes 'Uniform<Request>' "$request"
try_changes 'Weighted<Request>' "$request, 1.0"
try_changes 'Stratified<Request, Int>' "$request, 0"
try_changes 'Stratified<Int, List<Request>>' "0, [$request]"
try_changes 'Uniform<Visit>' "Visit { request: $request }" 'data Visit { request: Request }'
