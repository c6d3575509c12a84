#!/bin/sh
# Safe programs that say `must only panic explicitly` have to be released, each in a new project.
set -eu

package=$(pwd)
programs=$package/test/releases
work=$(mktemp -d)
trap 'rm -rf "$work"' EXIT

# Makes a project of the program on standard input, and goes there.
project() {
  cd "$(mktemp -d -p "$work")"
  mkdir src
  cat > src/main.stet
  cp "$programs/package.stet" .
  stet add "$package" local/runlist
}

# Releases the program on standard input, which then has to print these lines.
prints() {
  project
  stet release
  out/main 5 12 > printed
  printf '%s\n' "$@" | diff - printed
}

first_example() {
  printf 'must only panic explicitly\n\n'
  awk '/^```$/ { exit } is_code { print } /^```stet$/ { is_code = 1 }' "$package/README.md"
}

prints '[20.5 x 24]' < "$programs/zip_with_map.stet"
prints 0 12 3 7 24 24 30 32 42 49 29 28 28 < "$programs/sizes.stet"
prints '12 an hour' '5 an hour' '[20.5 x 24]' < "$programs/division_apart.stet"
prints '12 an hour' '5 an hour' '[20 x 24]' < "$programs/division_beside.stet"
prints '[20 x 5] [5, 5, 1, 1]' '[NaN x 5] [5, 5, 1, 1]' '[Set { 1 } x 5] [5, 5, 1, 1]' \
  < "$programs/light_calls.stet"
prints '12 an hour' '5 an hour' '[20.5 x 2, 21 x 1]' < "$programs/division_checked.stet"
prints '12 an hour' '5 an hour' '[20 x 2, 21 x 1]' < "$programs/division_moved.stet"

first_example | prints \
  '[day x 100, off x 2, day x 200, night x 300, day x 400]' \
  '[day x 302, night x 300, day x 400]' \
  'day from 602 to 1002' \
  '[false x 302, true x 300, false x 400]'

# A fill that really is out of range is refused, at its own line.
first_example | sed 's/fill(300, 600,/fill(300, 1600,/' | (
  project
  if stet release > report 2>&1; then exit 1; fi
  grep "^src/main.stet:$(grep -n 1600 src/main.stet | cut -d: -f1):.*\`roster.fill\`" report
)
