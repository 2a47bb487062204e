#!/bin/sh
# Adds the package to a new project, as a user would, and runs README.md's example there.
set -eu

package=$PWD
project=$(mktemp -d)
trap 'rm -rf "$project"' EXIT
cd "$project"

stet new . tool empty >/dev/null 2>&1
stet add "$package" local/belt >added.txt 2>&1
if grep 'unproved guard\|may not terminate' added.txt; then exit 1; fi

block() { sed -n "/^\`\`\`$1\$/,/^\`\`\`\$/p" "$package/README.md" | sed '1d;$d'; }
rm -f src/main.tests
block stet >src/main.stet
block text >expected.txt
stet build -o example
./example | diff expected.txt -

# The project proves the package's guards again, with nothing from proofs/found/. So a proof that
# only just passes here could stop its release.
stet prove --thorough
