#!/bin/sh
# Tests run parallel loops in order and vectors a lane at a time, so this paints a whole sitting with
# the built code, on one core and on several. The checksum is that of the engine before it was tuned,
# when that is given the same rules for tilts and thin dabs.
set -eu

folder=$(mktemp -d)
trap 'rm -rf "$folder"' EXIT
stet build bench/sitting.stet -o "$folder/sitting"

for cores in 1 4; do
  answer=$(STET_CORES=$cores "$folder/sitting" 1)
  if [ "$answer" != "checksum 9590874878683943294" ]; then
    echo "on $cores cores, the sitting gave $answer"
    exit 1
  fi
done
