# Releases a program that saves a record, and then changes that record.
. test/support/program.sh

# The record that the pages declare, its line for Bytes, and a value of it.
declared=$(example_with 'data Request { id: Int, path')
record=$(echo "$declared" | grep '^data Request')
line=$(echo "$declared" | grep '^Request is Bytes')
request='Request { id: 1, path: "/a", ms: 5 }'

# Writes a program with these declarations, whose main has this body.
write_program() {
  cat > src/main.stet <<END
import bytes { Bytes }
import io
import random
import local/reservoir { Stratified, Uniform, Weighted }

$1

fn main() {
  $2
}
END
}

# Starts again with these declarations, saves a sampler of this type after one offer, and records
# the saved types.
release() {
  sampler=$2
  rm -rf saved released
  write_program "$1" "var rng = random.new(1), sampler = $sampler.new(2)
  sampler.offer($3, edit rng)
  io.save(\"sample.bin\", sampler.save())
  _ = $sampler.restore(io.read(\"sample.bin\"))"
  { stet run && stet accept; } > log 2>&1 || stop "couldn't release: $1"
  mv saved released
}

# Changes the declarations of the last release.
change_to() {
  rm -rf saved
  cp -R released saved
  write_program "$1" "Console.print(\"{$sampler.restore(io.read(\"sample.bin\")).items()}\")"
}
