# Notes

## Open questions about the spec
- **Do all item types or the proofs come first, for an importer that proves claims of its own?** Once
  a program has any proved claim, Stet also proves our types' claims and `proved require`s for its
  item type. That fails if `==` is loose, as it is for floats and Sets (README.md has the list), so
  the release is refused, after minutes of searching. A roster with a Set of people on each shift is
  such a list. We keep the proofs, and the importer has to store bits or sorted Lists. One alternative
  is to make nearly every claim and proof step here conditional on the item type, which is a rewrite
  of the proofs that may not succeed. The other is to ship a second copy with no proofs.
- **Should a program that says `must terminate` or `must not panic` be able to import this?** Its
  release is refused, and it has to write claims instead (README.md). Adding `claim terminates` to our
  functions doesn't help. The alternative is to rewrite the tree's loops and recursions with limits
  that Stet can see without claims.
- **Which rule gives way when equal items can be told apart?** A plain list keeps `-0.0` beside `0.0`,
  but neighboring runs mustn't be equal. We go by `==`, as the last two lines below say. The
  alternative is to let the caller say when two items are the same.
- **In what order are short runs absorbed?** Absorbing one run lengthens another, so the order
  changes the answer. We take the shortest first, and the earliest of equally short ones, and look at
  the lengths again after each. A run then never gives way to a shorter one. Going from left to
  right would turn `aabccccc`, with a minimum of 3, into `bbbccccc`, where we give `cccccccc`.
- **Is "its longer neighbor" the longer of the two, or one that's longer than the run?** We take the
  longer of the two. It may be as short as the run itself, so `ab` with a minimum of 2 becomes `bb`.
- **What does zipping lists of different sizes do?** We refuse it, since stopping at the end of the
  shorter one would lose items silently.

## Rules that must always hold
1. After any edits, my list holds exactly what a plain list would, and so do its runs when they're
   expanded.
2. No run is empty, and neighboring runs never hold equal values.
3. Mapping or zipping whole runs gives what mapping or zipping each item would.
4. The longest run that I'm given is really in the list, and no run is longer.
5. A short run is absorbed into its longer neighbor, the earlier on a tie. That never changes the
   list's length, or an item of a run that was long enough.
6. What a call costs follows the number of runs and not the number of items, in whatever order I
   made my edits.
7. A valid call returns, and doesn't panic.

## Other rules that a user would notice
- Of two runs that tie for longest, `longest_run` returns the earlier.
- A short run at an end of the list is absorbed into its only neighbor.
- A short run that has grown to the minimum by its turn is kept.
- `of_runs` drops empty runs and merges equal neighbors, and doesn't refuse them.
- Items are equal if `==` says so, and all of a run read back as its first. So setting the first of
  some `0.0`s to `-0.0` changes them all, and the same goes for the order of equal Sets' entries.
- A NaN equals nothing, so neighboring runs of NaNs aren't merged. An edit inside such a run splits it
  for good, even one that only removes items or changes none, and each part may then count as short.
