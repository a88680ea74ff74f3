#!/bin/sh
# An importer's release uses fewer of the claims than `stet prove` does here. For example, it fails
# if a `proved require` in this package calls `is_ascending`, or a function that isn't a `spec fn`.
# So this adds the package to a new program, and releases and runs README.md's examples there.
# Run it from the package's folder.
set -eu

package=$PWD
folder=$(mktemp -d)
trap 'rm -rf "$folder"' EXIT
cd "$folder"
awk '/^```$/ { file = "" } file { print > file } /^```stet$/ { file = "example" (++count) }' \
  "$package/README.md"

stet new importer tool empty
cd importer
stet add "$package" local/cascades
for example in ../example*; do
  cp "$example" src/main.stet
  stet release

  # The comment after each print says what it prints.
  sed -n 's|.*Console\.print.*  // ||p' "$example" > ../expected
  out/main | diff ../expected -
done
