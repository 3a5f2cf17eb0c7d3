#!/bin/sh
# Adds the package to a new program, and releases and runs each of README.md's examples.
set -eu

if [ $# -gt 0 ]; then
  printf 'this takes no arguments, but was given "%s"\n' "$1" >&2
  exit 1
fi

# Each importer has to prove these, and with them much of the package.
if grep -n '^ *proved require' ./*.stet proofs/*.stet; then
  echo "use a plain require, or make it a condition of the function's claims" >&2
  exit 1
fi

package=$(pwd)
scratch=$(mktemp -d)
trap 'rm -rf "$scratch"' EXIT
cd "$scratch"

stet new report tool empty
cd report
stet add "$package" local/floatprint
rm -f src/main.tests

# Each `stet` block is an example, and a `text` block straight after it is what it prints.
awk -v folder="$scratch" '
  $0 == "```stet" { example = folder "/line-" NR; file = example ".stet"; next }
  $0 == "```text" && ended == NR - 1 { file = example ".txt"; next }
  /^```/ { if (file ~ /\.stet$/) ended = NR; file = ""; next }
  file { print > file }
' "$package/README.md"

# This fails if there are no examples, or if one doesn't show what it prints.
for example in "$scratch"/line-*.stet; do
  echo "README.md's example at $(basename "$example" .stet)"
  cp "$example" src/main.stet
  stet release
  out/main > "$scratch/printed"
  diff "${example%.stet}.txt" "$scratch/printed"
done
