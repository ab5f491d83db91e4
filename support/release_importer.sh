#!/bin/sh
# Releases the program on standard input, in a new project that has added this package. Such a
# release proves the package's claims again, without proofs/found/ or this machine's cache.
set -eu
package=$(pwd)
out=$(mktemp -d)
trap 'rm -rf "$out"' EXIT

cat > "$out/main.stet"
stet new "$out/importer" tool empty > /dev/null
cd "$out/importer"
stet add "$package" net/packetcode > /dev/null
mv ../main.stet src/main.stet
stet release --fresh
