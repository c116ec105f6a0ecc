#!/bin/sh
# Runs each example in README.md as a new user would, and checks that it prints what's shown.
set -eu

package=$(pwd)
folder=$(mktemp -d)
trap 'rm -rf "$folder"' EXIT

# Each `stet` block is an example, and the `text` block after it is what it prints.
awk -v folder="$folder" '
  /^```stet$/ { count += 1; file = folder "/" count ".stet"; next }
  /^```text$/ { file = folder "/" count ".txt"; next }
  /^```$/ { file = "" }
  file != "" { print > file }
' README.md

stet new "$folder/user" tool empty
cd "$folder/user"
stet add "$package" paint/brush
for example in "$folder"/*.stet; do
  cp "$example" src/main.stet
  stet run src/main.stet >"$folder/printed"
  diff "${example%.stet}.txt" "$folder/printed"
done
