#!/bin/sh
# Follows the pages' steps for upgrading a saved record from dollars to cents.
. test/support/program.sh

example_with 'Price { dollars: 3 }' > in_dollars
example_with 'fn upgrade' > in_cents

# The upgraded program has to restore 300, and then again from its own save.
expect_cents() {
  for _ in first second; do
    stet run > log 2>&1 || stop "the upgrade didn't run"
    grep -qxF '[Price { cents: 300 }]' log || stop "the upgrade didn't restore 300"
  done
}

# It runs as it's shown, whether or not the saved types were recorded.
for is_recorded in false true; do
  rm -rf saved
  cp in_dollars src/main.stet
  stet run > log 2>&1 || stop "the price wasn't saved"
  if $is_recorded; then stet accept > log 2>&1 || stop "the price wasn't recorded"; fi

  cp in_cents src/main.stet
  if $is_recorded; then vouch > log 2>&1 || stop "the upgrade wasn't accepted"; fi
  expect_cents
done

# So does the advice for dollars that were an Int, here in a record that had no line.
rm -rf saved
sed -e 's/dollars: u32/dollars: Int/' -e '/^Price is Bytes/d' in_dollars > src/main.stet
{ stet run && stet accept; } > log 2>&1 || stop "the Int wasn't saved"

bounded=$(phrase_with 'data PriceV1 is Bytes { dollars: Int } where')
sed "s/^data PriceV1.*/$bounded/" in_cents > src/main.stet
vouch src/main.Price:same > log 2>&1 || stop "the Int's upgrade wasn't accepted"
expect_cents
