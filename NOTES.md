# Notes

## Open questions about the spec
- **Do float items or the proofs come first, for an importer that proves claims of its own?** The
  ticket asks for both, and we only have a part of that. A program with float items can be tested
  and released if it has no claims, or only `tested claim`s. But once it has any proved claim, Stet
  also proves our types' claims for its item type, and those don't hold for floats, so its release is
  refused. It was refused at 8c4a625 too, but not while the proofs were gone. It can store each
  float's `bits()` instead. To let it through, every type's claim and `proved require` here would
  have to become a condition on function claims. Stet has no conditional `terminates` or
  `never panics`, so the proofs that calls return would be lost.
- **In what order are short runs absorbed?** Absorbing one run lengthens another, so the order
  changes the answer. We take the shortest first, and the earliest of equally short ones, and look at
  the lengths again after each. A run then never gives way to a shorter one. Going from left to
  right would turn `aabccccc`, with a minimum of 3, into `bbbccccc`, where we give `cccccccc`.
- **Is "its longer neighbor" the longer of the two, or one that's longer than the run?** We take the
  longer of the two. It may be as short as the run itself, so `ab` with a minimum of 2 becomes `bb`.
- **What does zipping lists of different sizes do?** We refuse it, since stopping at the end of the
  shorter one would lose items silently.

## Rules that must always hold
1. After any edits, my list holds exactly what a plain list would, and so do its runs when they're
   expanded.
2. No run is empty, and neighboring runs never hold equal values.
3. Mapping or zipping whole runs gives what mapping or zipping each item would.
4. The longest run that I'm given is really in the list, and no run is longer.
5. A short run is absorbed into its longer neighbor, the earlier on a tie. That never changes the
   list's length, or an item of a run that was long enough.
6. What a call costs follows the number of runs and not the number of items, in whatever order I
   made my edits.
7. A valid call returns, and doesn't panic.

## Other rules that a user would notice
- Of two runs that tie for longest, `longest_run` returns the earlier.
- A short run at an end of the list is absorbed into its only neighbor.
- A short run that has grown to the minimum by its turn is kept.
- `of_runs` drops empty runs and merges equal neighbors, and doesn't refuse them.
- Items are equal if `==` says so. A `0.0` beside a `-0.0` shares its run, and both read back as the
  earlier. A NaN equals nothing, so neighboring runs of NaNs aren't merged.
