#!/bin/sh
# Checks that a line of millions of dabs still ends with its dot.
set -eu

folder=$(mktemp -d)
trap 'rm -rf "$folder"' EXIT
stet build tests/longest.stet -o "$folder/longest"
"$folder/longest"
