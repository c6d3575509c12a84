#!/bin/sh
# The README's first example has to be refused if its fill really is out of range, and at that line.
set -eu

package=$(pwd)
app=$(mktemp -d)
trap 'rm -rf "$app"' EXIT
cp test/releases/package.stet "$app"
cd "$app"

mkdir src
printf 'must only panic explicitly\n\n' > src/main.stet
awk '/^```$/ { exit } is_code { print } /^```stet$/ { is_code = 1 }' "$package/README.md" |
  sed 's/fill(300, 600,/fill(300, 1600,/' >> src/main.stet

stet add "$package" local/runlist
if stet release > report 2>&1; then exit 1; fi
grep "^src/main.stet:$(grep -n 1600 src/main.stet | cut -d: -f1):.*\`roster.fill\`" report
