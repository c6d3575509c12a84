#!/bin/sh
# The README's first example has to be refused if its fill really is out of range, and at that line.
. test/importers/project.sh

first_example | sed 's/fill(300, 600,/fill(300, 1600,/' > "$work/example.stet"
new_project "$work/example.stet"
if stet release > report 2>&1; then exit 1; fi
grep "^src/main.stet:$(grep -n 1600 src/main.stet | cut -d: -f1):.*\`roster.fill\`" report
