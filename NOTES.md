# Notes

## Open questions about the spec
None.

## Rules that must always hold
1. After any edits, my list holds exactly what a plain list would, and so do its runs when they're
   expanded.
2. No run is empty, and neighboring runs never hold equal values.
3. Mapping or zipping whole runs gives what mapping or zipping each item would.
4. The longest run that I'm given is really in the list, and no run is longer.
5. A short run is absorbed into its longer neighbor, the earlier on a tie. That never changes the
   list's length, or an item of a run that was long enough.
6. What a call costs follows the number of runs and not the number of items, in whatever order I
   made my edits.
7. A valid call returns, and doesn't panic.
8. Each answer to a question about a range (count, all, first, last, longest or totals) is what going
   through a plain list item by item would give, after any edits.
9. A match that I'm given is whole, and none is missed: "none" means that there really is none.
10. A question's cost follows the runs that it has to look at, never the items or the rest of the
    list.
11. Absorbing in a range changes no item outside it.
12. Absorbing in a range that is the whole list gives exactly what `absorb_short_runs` does.
13. The cost of absorbing in a range follows the runs in it, never the items or the rest of the list.
14. Absorbing by a minimum length never overwrites an item that isn't equal to itself, however the
    list was built. This is the one exception to rule 5.
15. Under `must only panic explicitly`, I needn't test a size that follows from my own calls, but for
    `of_runs`.
16. Making a list by `new` or `filled`, counting it, reading it all out and printing it never stop my
    program's release, unless it says `must terminate` or `must not panic`.

## Other rules that a user would notice
- Of two runs that tie for longest, `longest_run` returns the earlier.
- The shortest run is absorbed first, the earliest on a tie, and the lengths are looked at again
  after each. So `aabccccc` with a minimum of 3 becomes `cccccccc`.
- A run's "longer neighbor" is the longer of the two, even if it's as short as the run itself. So
  `ab` with a minimum of 2 becomes `bb`.
- A short run at an end of the list is absorbed into its only neighbor.
- A short run that has grown to the minimum by its turn is kept.
- Absorbing in a range only takes runs that lie wholly inside it by their turn, so a short run across
  its edge is kept whole. A run outside the range or across its edge can still grow, by taking in a
  short one, even if it's the shorter of the two. What it takes in then stays.
- `of_runs` drops empty runs and merges equal neighbors, and doesn't refuse them.
- Zipping lists of different sizes is refused.
- Items that `==` calls equal count as the same, even if they can be told apart, and all of a run read
  back as its first. So setting the first of some `0.0`s to `-0.0` changes them all, and the same goes
  for the order of equal Sets' entries. Likewise, if absorbing in a range joins `0.0`s to some `-0.0`s
  after the range, those read back as `0.0`. A total has the first of its equal values in the range.
- A NaN equals nothing, so neighboring runs of NaNs aren't merged. An edit inside such a run splits it
  for good, even one that only removes items or changes none. Absorbing in a range splits none. Each
  run of NaNs in a range has a total of its own.
- A neighbor of NaNs is measured as it's stored. So a row of them that was pushed one at a time
  counts as 1 when a short run beside it picks its longer neighbor.
- A question's test is asked at most once for each run, only of runs with an item in the range, and
  in order (backward for the last match). Its failure reaches the caller.
- The searches for the first and the last match stop as soon as the answer is known. That includes
  "none", once too little of the range is left for a match of the minimum length. The other questions
  look at every run in the range.
- A minimum length below 1 acts as 1, and a match's length is measured after it's cut to the range.
- The proofs come first, and there's no second copy without them. That's why some safe programs can't
  be released, as README.md says under "Releasing a program".
