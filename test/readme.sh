#!/bin/sh
# Runs README's shell examples in order, and checks that they print just what their comments say.
# It runs in an empty folder.
set -eu

ln -s "$PROGRAM" claimtag
sed -n '/^```sh$/,/^```$/p' "$(dirname "$0")/../README.md" | grep -v '^```' > examples
grep -q collect examples
sh -eu examples > output
sed -n 's/.*# prints //p' examples | diff - output
