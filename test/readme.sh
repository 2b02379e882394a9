#!/bin/sh
# Runs README.md's first example as it's shown, in a new program that's set up as README.md says.
set -eu

package=$PWD
work=$(mktemp -d)
trap 'rm -rf "$work"' EXIT
stet new "$work/instrument" tool empty > /dev/null
cd "$work/instrument"
stet add "$package" field/frostgray

awk '{ print } /^limits / { print "  may edit preview.pgm" }' package.stet > "$work/package.stet"
mv "$work/package.stet" package.stet
awk '/^```$/ { exit } is_inside { print } /^```stet$/ { is_inside = 1 }' "$package/README.md" \
  > src/main.stet
stet run > "$work/rows"

# It prints a row of 128 pixels from each of 20 frames, and saves a header and a byte for each pixel.
test "$(grep -c '^[0-9a-f]\{32\}$' "$work/rows")" -eq 20
test "$(wc -c < preview.pgm)" -eq $((14 + 128 * 64))
