# Notes

## Open questions about the spec
None.

## Rules that must always hold
1. After any edits, my list holds exactly what a plain list would, and so do its runs when they're
   expanded. Mapping or zipping whole runs gives what mapping or zipping each item would.
2. No run is empty, and neighboring runs never hold equal values.
3. The longest run that I'm given is really in the list, and no run is longer.
4. A short run is absorbed into its longer neighbor, the earlier on a tie, and that never changes the
   list's length. Absorbing by a minimum never overwrites a run that was long enough, or an item that
   isn't equal to itself, however the list was built.
5. Absorbing in a range changes no item outside it. If the range is the whole list, it gives exactly
   what `absorb_short_runs` does.
6. Each answer to a question about a range is what going through a plain list item by item would
   give. A match is whole, and none is missed: "none" means that there really is none.
7. What a call costs follows the runs and never the items, in whatever order I made my edits. For a
   question, those are the runs that it has to look at, and for absorbing in a range, those in the
   range. It's never the rest of the list.
8. A valid call returns, and doesn't panic.
9. Under `must only panic explicitly`, I needn't test a size that follows from my own calls, but for
   `of_runs`.
10. Making a list by `new` or `filled`, counting it, reading it all out and printing it never stop my
    program's release, unless it says `must terminate` or `must not panic`.

## Other rules that a user would notice
- `of_runs` drops empty runs and merges equal neighbors, and doesn't refuse them.
- Of the shortest runs, the earliest is absorbed first, and the lengths are looked at again after
  each. So a short run that has grown to the minimum by its turn is kept, and `aabccccc` with a
  minimum of 3 becomes `cccccccc`.
- A run's "longer neighbor" is the longer of the two, even if it's as short as the run itself, or at
  an end of the list the only one. So `ab` with a minimum of 2 becomes `bb`.
- Absorbing in a range only takes a run that still lies wholly inside it by its turn. So what a run
  outside the range or across its edge takes in then stays, even if that run was the shorter.
- An edit inside a run of NaNs splits it for good, even one that only removes items or changes none.
  Absorbing in a range splits none.
- A neighbor of NaNs is measured as it's stored. So a row of them that was pushed one at a time
  counts as 1 when a short run beside it picks its longer neighbor.
- Of equal values that can be told apart, a total has the first in its range.
- The proofs come first, and there's no second copy of the package without them, even though that
  keeps some safe programs from being released.
