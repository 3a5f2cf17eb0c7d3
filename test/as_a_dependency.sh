#!/bin/sh
# Adds the package to a new program, and releases README.md's example.
set -eu

# Each importer has to prove these, and with them much of the package.
if grep -n '^ *proved require' ./*.stet proofs/*.stet; then
  echo "use a plain require, or make it a condition of the function's claims" >&2
  exit 1
fi

package=$(pwd)
scratch=$(mktemp -d)
trap 'rm -rf "$scratch"' EXIT
cd "$scratch"

stet new report tool empty
cd report
stet add "$package" local/floatprint
rm -f src/main.tests
sed -n '/^```stet$/,/^```$/{/^```/!p;}' "$package/README.md" > src/main.stet

stet release
test "$(out/main)" = "   10.00"
