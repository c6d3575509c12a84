#!/bin/sh
# Safe programs that say `must only panic explicitly` have to be released.
. test/importers/project.sh

releases "$importers/zip_with_map.stet" '[20.5 x 24]'
releases "$importers/sizes.stet" 0 12 3 7 24 24 30 32 42 49 29 28 28
releases "$importers/division_apart.stet" '12 an hour' '5 an hour' '[20.5 x 24]'
releases "$importers/division_beside.stet" '12 an hour' '5 an hour' '[20 x 24]'
releases "$importers/division_checked.stet" '12 an hour' '5 an hour' '[20.5 x 2, 21 x 1]'
releases "$importers/division_moved.stet" '12 an hour' '5 an hour' '[20 x 2, 21 x 1]'
releases "$importers/light_calls.stet" \
  '[20 x 5] [5, 5, 1, 1]' '[NaN x 5] [5, 5, 1, 1]' '[Set { 1 } x 5] [5, 5, 1, 1]'

first_example > "$work/example.stet"
releases "$work/example.stet" \
  '[day x 100, off x 2, day x 200, night x 300, day x 400]' \
  '[day x 302, night x 300, day x 400]' \
  'day from 602 to 1002' \
  '[false x 302, true x 300, false x 400]'
