#!/bin/sh
# An importer whose items are floats has to be able to test and release its program.
set -eu

package=$(pwd)
app=$(mktemp -d)
trap 'rm -rf "$app"' EXIT
cp -R test/floats/package.stet test/floats/src "$app"
cd "$app"

stet add "$package" local/runlist
stet prove --thorough
stet test --thorough
stet release
out/main
out/strict
out/bits
