#!/bin/sh
# Adds the package to a new program, and releases README.md's examples.
set -eu

if [ $# -gt 0 ]; then
  printf 'this takes no arguments, but was given "%s"\n' "$1" >&2
  exit 1
fi

# Each importer has to prove these, and with them much of the package.
if grep -n '^ *proved require' ./*.stet proofs/*.stet; then
  echo "use a plain require, or make it a condition of the function's claims" >&2
  exit 1
fi

package=$(pwd)
scratch=$(mktemp -d)
trap 'rm -rf "$scratch"' EXIT
cd "$scratch"

stet new report tool empty
cd report
stet add "$package" local/floatprint
rm -f src/main.tests

# Prints README.md's Nth block in a language.
block() {
  awk -v fence="\`\`\`$1" -v wanted="$2" '
    /^```/ { is_inside = $0 == fence && ++seen == wanted; next }
    is_inside
  ' "$package/README.md"
}

block stet 1 > src/main.stet
stet release
test "$(out/main)" = "   10.00"

for example in 2 3; do
  block stet "$example" > src/main.stet
  stet release
  test "$(out/main)" = "$(block text $((example - 1)))"
done
