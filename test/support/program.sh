# A script that sources this starts in a new program of its own, which has added the package as a
# user would. The program is removed when the script ends.
set -eu
package=$PWD
program=$(mktemp -d)
trap 'rm -rf "$program"' EXIT
cd "$program"

# Ends the script with this message, and what the last command wrote to log.
stop() { echo "$1" >&2; cat log >&2; exit 1; }

mkdir src examples
cp "$package/package.stet" .
stet add "$package" local/reservoir > log 2>&1 || stop "couldn't add the package"

# Each block of Stet on the user's pages becomes a file in examples/, numbered in the pages' order.
cat "$package/README.md" "$package/SAVING.md" > pages
awk '
  /^```/ { file = /^```stet/ ? sprintf("examples/%02d", ++count) : ""; next }
  file { print > file }
' pages

# Prints the first example that has these words.
example_with() {
  example=$(grep -lF "$1" examples/* | head -n 1)
  [ -n "$example" ] || stop "no example has $1"
  cat "$example"
}

# Prints the first piece of code in the pages' prose that has these words.
phrase_with() {
  grep -o '`[^`]*`' pages | tr -d '`' | grep -F -m 1 "$1" || stop "no phrase has $1"
}

# Runs the pages' command that vouches for the package's own type, and for any that are given.
vouch() { $(grep '^stet accept .*Item:same$' pages) "$@"; }
