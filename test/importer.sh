#!/bin/sh
# Does what README.md tells a user to: adds the package to a new program, and ships the examples.
set -e
package=$PWD
folder=$(mktemp -d)
trap 'rm -rf "$folder"' EXIT
stet new "$folder/app" tool empty
cd "$folder/app"
stet add "$package" my/rangemode

# Takes an example's number, and the lines that it should print.
ship() {
  awk -v wanted="$1" '/^```/ { inside = /stet/ && ++seen == wanted; next } inside' \
    "$package/README.md" > src/main.stet
  stet release -o out/example
  test "$(out/example | tr '\n' ,)" = "$2"

  # The example has no claims, so it shouldn't have to wait for the package's proofs.
  stet prove > "$folder/verdict" 2>&1
  if grep '^Proved' "$folder/verdict"; then exit 1; fi
}

ship 1 "G 2,F 3,G 2,"
ship 2 "300003 errors,e1 16,e2 16,e3 16,e0 15,e4 15,e5 15,e6 15,e7 15,e8 15,e9 15,"
ship 3 "disk: 30000 of 300003,"
