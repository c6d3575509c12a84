#!/bin/sh
# An importer whose items are floats has to be able to test and release its program.
. test/importers/project.sh

releases "$importers/floats"
releases "$importers/strict.stet" '[0.5 x 2, NaN x 1, 1.5 x 2] 2 1 true 3'
