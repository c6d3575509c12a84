#!/bin/sh
# An importer has to be able to prove claims of its own that rest on the package's.
. test/importers/project.sh

# These are the bits of 0.5.
half=4602678819172646912
releases "$importers/bits.stet" "[$half x 5] false [Total { value: $half, count: 5 }]"
