#!/bin/sh
# Adds the package to a new program, and runs the code that README.md tells its users to copy.

set -eu
package=$PWD
folder=$(mktemp -d)
trap 'rm -rf "$folder"' EXIT
cd "$folder"
stet new . tool empty > /dev/null
stet add "$package" local/totals > /dev/null

# Each example prints what its comments say.
awk '/^```/ { inside = ($0 == "```stet"); count += inside; next } inside { print > "example" count }' \
  "$package/README.md"
for example in example*; do
  mv "$example" src/main.stet
  sed -n 's|.*Console\.print.*  // ||p' src/main.stet > expected
  test -s expected
  stet run > printed
  diff expected printed
done
