#!/bin/sh
# Does what README.md tells a user to: adds the package to a new program, and ships the example.
set -e
package=$PWD
folder=$(mktemp -d)
trap 'rm -rf "$folder"' EXIT
stet new "$folder/app" tool empty
cd "$folder/app"
stet add "$package" my/rangemode
sed -n '/^```stet/,/^```$/p' "$package/README.md" | grep -v '^```' > src/main.stet
stet release -o out/example
test "$(out/example | tr '\n' ,)" = "G 2,F 3,G 2,"
