#!/bin/sh
# Builds README.md's example and the demo in another project. Only there does the compiler hide what
# the package doesn't make public, such as whether its handles can be compared.
set -e
package=$(pwd)
project=$(mktemp -d)
trap 'rm -rf "$project"' EXIT
cd "$project"
mkdir src
head -n 1 "$package/package.stet" > package.stet
awk '/^```/ { inside = ($0 == "```stet"); next } inside' "$package/README.md" > src/main.stet
stet add "$package" rpc/pipelining
stet build src/main.stet --dev -o example
test "$(./example)" = "the text of disk/docs/notes.txt"

sed 's|^import pipelining|import rpc/pipelining|' "$package/demo/main.stet" > src/main.stet
stet build src/main.stet --dev -o demo
./demo > output
grep -qx "Read: Buy more tea." output
grep -qx "Failed: the call was cancelled" output
