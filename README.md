# runlist
A list stored as runs of equal values, whose costs follow the number of runs and not the number of
items. SPEC.md describes it, and NOTES.md has the rules that it keeps.
