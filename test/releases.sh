#!/bin/sh
# Safe programs that say `must only panic explicitly` have to be released, each in a new project.
set -eu

package=$(pwd)
programs=$package/test/releases
work=$(mktemp -d)
trap 'rm -rf "$work"' EXIT

# Releases the program on standard input, which then has to print these lines.
prints() {
  cd "$(mktemp -d -p "$work")"
  mkdir src
  cat > src/main.stet
  cp "$programs/package.stet" .
  stet add "$package" local/runlist
  stet release
  out/main 5 12 > printed
  printf '%s\n' "$@" | diff - printed
}

first_example() {
  printf 'must only panic explicitly\n\n'
  awk '/^```$/ { exit } is_code { print } /^```stet$/ { is_code = 1 }' "$package/README.md"
}

prints '[20.5 x 24]' < "$programs/zip_with_map.stet"
prints 0 12 3 7 24 24 30 32 42 49 29 28 28 < "$programs/sizes.stet"
prints '12 an hour' '5 an hour' '[20.5 x 24]' < "$programs/division_apart.stet"
prints '12 an hour' '5 an hour' '[20 x 24]' < "$programs/division_beside.stet"
prints '[20 x 5] [5, 5, 1, 1]' '[NaN x 5] [5, 5, 1, 1]' '[Set { 1 } x 5] [5, 5, 1, 1]' \
  < "$programs/light_calls.stet"
prints '12 an hour' '5 an hour' '[20.5 x 2, 21 x 1]' < "$programs/division_checked.stet"
prints '12 an hour' '5 an hour' '[20 x 2, 21 x 1]' < "$programs/division_moved.stet"

first_example | prints \
  '[day x 100, off x 2, day x 200, night x 300, day x 400]' \
  '[day x 302, night x 300, day x 400]' \
  'day from 602 to 1002' \
  '[false x 302, true x 300, false x 400]'
