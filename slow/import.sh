#!/bin/sh
# Adds the package to a new project, as a user would, and runs README.md's examples there.
# Run it from the package's folder. It takes over a minute, since that project proves the package.
set -eu

package=$PWD
. test/readme.inc
project=$(mktemp -d)
trap 'rm -rf "$project"' EXIT
cd "$project"

stet new . tool empty >/dev/null 2>&1
stet add "$package" local/belt >added.txt 2>&1
if grep 'unproved guard\|may not terminate' added.txt; then exit 1; fi

rm -f src/main.tests
for example in 1 2; do
  block stet $example >src/main.stet
  block text $example >expected.txt
  stet build -o example
  ./example | diff expected.txt -

  # The project proves the package's guards again, with nothing from proofs/found/. So a proof that
  # only just passes here could stop its release.
  stet prove --thorough
done
