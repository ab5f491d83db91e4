#!/bin/sh
# Training has to do well on captures with copies and strays, at sizes that need an optimized build.
set -eu
out=$(mktemp -d)
trap 'rm -rf "$out"' EXIT

stet build checks/real_captures.stet -o "$out/real_captures"
"$out/real_captures" "$@"
