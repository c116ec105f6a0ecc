#!/bin/sh
# Compares the built engine with the plain one on real threads: on transparent and opaque pictures,
# with the samples in random groups. Three cores share out the rows less evenly than four.
set -eu

folder=$(mktemp -d)
trap 'rm -rf "$folder"' EXIT
stet build tests/threads.stet -o "$folder/threads"

for cores in 1 3 4; do
  echo "on $cores cores"
  STET_CORES=$cores "$folder/threads" 120
done
