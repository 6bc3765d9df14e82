#!/bin/sh
# Builds README.md's examples and the demo in another project. Only there does the compiler hide
# what the package doesn't make public, such as whether its handles can be compared.
set -e
package=$(pwd)
project=$(mktemp -d)
trap 'rm -rf "$project"' EXIT
cd "$project"
mkdir src
head -n 1 "$package/package.stet" > package.stet
write_example() {
  awk -v n="$1" '/^```/ { inside = ($0 == "```stet" && ++seen == n); next } inside' \
    "$package/README.md" > src/main.stet
}

write_example 1
stet add "$package" rpc/pipelining
stet build src/main.stet --dev -o example
test "$(./example)" = "the text of disk/docs/notes.txt"

write_example 2
stet build src/main.stet --dev -o timeout
test "$(./timeout)" = "failed: the call was cancelled"

sed 's|^import pipelining|import rpc/pipelining|' "$package/demo/main.stet" > src/main.stet
stet build src/main.stet --dev -o demo
./demo > output
grep -qx "Read: Buy more tea." output
grep -qx "Failed: the call was cancelled" output
