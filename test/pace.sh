#!/bin/sh
# Checks that a long stroke doesn't slow the brush down. On one core, the other scripts disturb the
# times least.
set -eu

folder=$(mktemp -d)
trap 'rm -rf "$folder"' EXIT
stet build tests/pace.stet -o "$folder/pace"
STET_CORES=1 "$folder/pace"
