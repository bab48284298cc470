#!/bin/sh
# In a program of its own, saves a record and records the saved types. Then it changes the record.
set -eu
package=$PWD
program=$(mktemp -d)
trap 'rm -rf "$program"' EXIT
cd "$program"
mkdir src
cp "$package/package.stet" .
stet add "$package" local/reservoir > log 2>&1 || { cat log; exit 1; }

stop() { echo "$1"; cat log; exit 1; }

# Writes a program with these declarations, whose main has this body.
write_program() {
  cat > src/main.stet <<END
import bytes { Bytes }
import io
import random
import local/reservoir { Stratified, Uniform, Weighted }

$1

fn main() {
  $2
}
END
}

# Starts again with these declarations, saves a sampler of this type after one offer, and records
# the saved types.
release() {
  sampler=$2
  rm -rf saved released
  write_program "$1" "var rng = random.new(1), sampler = $sampler.new(2)
  sampler.offer($3, edit rng)
  io.save(\"sample.bin\", sampler.save())
  _ = $sampler.restore(io.read(\"sample.bin\"))"
  { stet run && stet accept; } > log 2>&1 || stop "couldn't release: $1"
  mv saved released
}

# Changes the declarations of the last release.
change_to() {
  rm -rf saved
  cp -R released saved
  write_program "$1" "Console.print(\"{$sampler.restore(io.read(\"sample.bin\")).items()}\")"
}

# Runs README.md's command, which vouches for the package's own type.
vouch() { $(grep '^stet accept .*:same$' "$package/README.md") "$@"; }

# Prints README.md's line for Request that has these words.
readme_line() { grep -o "Request is Bytes {[^}]*$1[^}]*}" "$package/README.md" | head -n 1; }

# This change has to stop the build with these words, even after vouching for the package's type.
expect_stop() {
  change_to "$2"
  ! vouch > log 2>&1 || stop "vouching got this through: $2"
  ! stet build --dev > log 2>&1 || stop "this was built: $2"
  grep old-bytes log | grep -qF "$1" || stop "the error doesn't say $1: $2"
}

# After this change, and vouching, the save has to come back like this.
expect_sample() {
  change_to "$2"
  { vouch && stet run; } > log 2>&1 || stop "this didn't run: $2"
  grep -qxF "$1" log || stop "this didn't restore $1: $2"
}

fields='id: Int, path: Text = "", ms: Int?'
request='Request { id: 1, path: "/a", ms: 5 }'

# A record that's declared as README.md says, and a plain one, can be changed in the same ways.
for line in "$(readme_line is_saved)" ''; do
  release "data Request { $fields }
$line" 'Uniform<Request>' "$request"

  expect_stop Request.path "data Request { id: Int, url: Text = \"\", ms: Int? }
$line"
  expect_stop Request.path "data Request { id: Int, ms: Int? }
$line"
  expect_stop Request.ms "data Request { id: Int, path: Text = \"\", ms: Duration? }
$line"

  expect_sample '[Request { id: 1, path: "/a", ms: some(5), size: 0 }]' \
    "data Request { $fields, size: Int = 0 }
$line"
  expect_sample '[Request { ms: some(5), id: some(1), path: "/a" }]' \
    "data Request { ms: Int?, id: Int?, path: Text = \"\" }
$line"
  expect_sample '[Request { id: 1, url: "/a", ms: some(5) }]' \
    "data Request { id: Int, url: Text = \"\", ms: Int? }
$(readme_line 'url as')"
  expect_sample '[Request { id: 1, ms: some(5) }]' "data Request { id: Int, ms: Int? }
$(readme_line removed)"
done

# Wherever a sampler holds a record, every change that could harm an old save is stopped by name.
# For a narrower type, the error shows a value that no longer fits.
for place in item weighted_item key list field; do
  around=
  case $place in
    item) set -- 'Uniform<Request>' "$request" ;;
    weighted_item) set -- 'Weighted<Request>' "$request, 1.0" ;;
    key) set -- 'Stratified<Request, Int>' "$request, 0" ;;
    list) set -- 'Stratified<Int, List<Request>>' "0, [$request]" ;;
    field) set -- 'Uniform<Visit>' "Visit { request: $request }"
      around='data Visit { request: Request }' ;;
  esac

  release "data Request { $fields }
$around" "$1" "$2"

  while IFS='|' read -r name changed; do
    expect_stop "$name" "data Request { $changed }
$around" < /dev/null
  done <<'END'
Request.path|id: Int, url: Text = "", ms: Int?
Request.ms|id: Int, path: Text = "", ms: Duration?
Request.ms|id: Int, path: Text = "", ms: Int
Request { id: -1,|id: u8, path: Text = "", ms: Int?
Request.size|id: Int, path: Text = "", ms: Int?, size: Int
END
done

# Makes README.md's program that has these words the main file.
use_readme_program() {
  awk -v words="$1" '
    /^```/ { if (index(block, words)) printf "%s", block; block = ""; is_code = /^```stet/; next }
    is_code { block = block $0 "\n" }
  ' "$package/README.md" > src/main.stet
  grep -q '^fn main' src/main.stet || { echo "README.md has no program with $1"; exit 1; }
}

# The upgraded program has to restore 300, and then again from its own save.
expect_cents() {
  for _ in first second; do
    stet run > log 2>&1 || stop "the upgrade didn't run"
    grep -qxF '[Price { cents: 300 }]' log || stop "the upgrade didn't restore 300"
  done
}

# README.md's upgrade runs as it's shown, whether or not the saved types were recorded.
for is_recorded in false true; do
  rm -rf saved
  use_readme_program 'Price { dollars: 3 }'
  stet run > log 2>&1 || stop "the price wasn't saved"
  if $is_recorded; then stet accept > log 2>&1 || stop "the price wasn't recorded"; fi

  use_readme_program 'fn upgrade'
  if $is_recorded; then vouch > log 2>&1 || stop "the upgrade wasn't accepted"; fi
  expect_cents
done

# So does its advice for dollars that were an Int, here in a record that had no line.
rm -rf saved
use_readme_program 'Price { dollars: 3 }'
sed -e 's/dollars: u32/dollars: Int/' -e '/^Price is Bytes/d' src/main.stet > edited
mv edited src/main.stet
{ stet run && stet accept; } > log 2>&1 || stop "the Int wasn't saved"

use_readme_program 'fn upgrade'
bounded=$(grep -o 'data PriceV1 is Bytes { dollars: Int } where [^`]*' "$package/README.md")
sed "s/^data PriceV1.*/$bounded/" src/main.stet > edited
mv edited src/main.stet
vouch src/main.Price:same > log 2>&1 || stop "the Int's upgrade wasn't accepted"
expect_cents
