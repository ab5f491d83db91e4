#!/bin/sh
# A program that trains a model has to be releasable. Its proofs take a minute, so this is run by
# hand, from the project's top.
set -eu

# The README's example.
sed -n '/^```stet$/,/^```$/p' README.md | grep -v '^```' | checks/release_importer.sh
