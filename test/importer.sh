#!/bin/sh
# Does what README.md tells a user to: adds the package to a new program, and ships the example.
set -e
package=$PWD
folder=$(mktemp -d)
trap 'rm -rf "$folder"' EXIT
stet new "$folder/app" tool empty
cd "$folder/app"
stet add "$package" my/rangemode
sed -n '/^```stet/,/^```$/p' "$package/README.md" | grep -v '^```' > src/main.stet
stet release -o out/example
test "$(out/example | tr '\n' ,)" = "G 2,F 3,G 2,"

# The example has no claims, so it shouldn't have to wait for the package's proofs.
stet prove > "$folder/verdict" 2>&1
if grep '^Proved' "$folder/verdict"; then exit 1; fi
