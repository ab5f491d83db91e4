#!/bin/sh
# The clustering's bounds have to hold, and the same samples have to give the same model, with the
# widest vectors that this processor has, with AVX2 at most, with none, and on a single core.
set -eu
out=$(mktemp -d)
trap 'rm -rf "$out"' EXIT

stet build checks/bounds.stet -o "$out/widest"
stet build checks/bounds.stet -o "$out/avx2" --no-avx512
stet build checks/bounds.stet -o "$out/scalar" --dev

"$out/widest" > "$out/expected"
STET_CORES=1 "$out/avx2" > "$out/found"
diff "$out/expected" "$out/found"
"$out/scalar" > "$out/found"
diff "$out/expected" "$out/found"
