#!/bin/sh
# Checks that neither a long stroke nor a large selection slows the brush down, and that a large
# canvas doesn't slow a write. On one core, the other scripts disturb the times least.
set -eu

folder=$(mktemp -d)
trap 'rm -rf "$folder"' EXIT
stet build tests/pace.stet -o "$folder/pace"
STET_CORES=1 "$folder/pace"
