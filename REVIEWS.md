# Reviews

## 2027-01-07, of f3b20e3
I found one bug, which blocks a release. I found no wrong answer, panic or hang in a list's calls.

### Bug: a float program with no claims of its own can be refused a release
Add the package to a new project, make this its src/main.stet, and run `stet release`.

```stet
must only panic explicitly

import local/runlist { RunList }

fn main() {
  var history = RunList<F64>.filled(24, 20.5)
  history = history.zip(history.map(x => max(x, 21.5)), (a, b) => min(a, b))
  Console.print("{history}")
}
```

- **Right answer:** it's released, and prints `[20.5 x 24]`. It has no claims, and README.md said that
  such a float program can be released, and that `must only panic explicitly` is "fine". The same
  program with `RunList<Int>`, 20 and 21 is released.
- **What happened:** after 9 minutes, `release: FAILED: 19 claims aren't proved`, all of them the
  package's. The program's own line is only mentioned in a warning, some 70 lines down.
- It's released without the `must` line, or if it compares the two sizes itself before the `zip`.
  README.md now gives that way around it.
- A float program whose guard really is unproved (`fill(5, 7, …)` right after `filled(24, …)`) also
  takes 10 minutes, and fails on the package's claims. With Ints it's told its own line in 24 s.

### For the owner to decide
Each of these follows a rule in README.md or NOTES.md, but could hurt a user.
1. **Absorbing in a range can overwrite data outside it, if the item type has its own `equals`.** Take
   shifts that are equal by name alone: Ann's day x 3, off x 1, Bo's day x 1000. After
   `absorb_short_runs_in(3, 4, 2)`, all of Bo's shifts read back as Ann's. Likewise `-0.0`s after the
   range become `0.0`. You settled that equal items count as the same, but the later ticket says "No
   item outside the range changes", for every kind of item.
2. **A long gap of NaNs is replaced by made-up readings.** Push 20.5 x 100, then 3,600 NaNs one at a
   time, then 21 x 100. Absorbing with a minimum of 5 gives `[20.5 x 3700, 21 x 100]`, since each NaN
   is a run of its own. Pushed in one call, the gap stays. Even an empty `remove_range` splits a run
   of NaNs: after one at the third of 6 NaNs, the same minimum absorbs all 6.
3. **`totals` can take a minute.** It took 69 s on 460,000 different Ints, and 45 s on four days of
   NaNs pushed once a second.
4. **Cleaning up to the end of a growing history can erase a real outage.** The last run counts as
   short even if it has only just begun. Take up x 24, and ten times push down x 2 and clean those two
   with a minimum of 3. That gives `[up x 44]`, though it was down for 20 in a row.
5. **Cleaning day by day either leaves a flicker, or changes the day before** (the open question in
   NOTES.md). With up x 23, down x 2, up x 23 and a minimum of 3, cleaning 0..24 and 24..48 changes
   nothing. Overlapping the ranges, as README.md advises, changes item 23, which may have been reported.
6. **A float program with any proved claim is refused,** as README.md says, but it took nearly 10
   minutes to be told so.

### What I tried
- Some 230,000 random steps in an optimized importer, against a model of my own: edits, splicing a
  list into itself, both ways of absorbing, `map`, `zip` and the six questions. They had many ties,
  ranges at and beside the edges of runs, sizes up to the largest Int, and copies made beforehand. The
  13 item types included Bool, an empty record, nested optionals, `Frozen`, Maps and RunLists.
- Absorbing 11 awkward shapes, whole and in a range, at 500,000 and 2,000,000 runs. The time stayed
  about linear, and under 0.11 s.
- README.md's three examples, runs written as JSON, and lists of up to 2^61 runs in JavaScript and Wasm
  builds, which gave the native answers.
- Releases of importers with a claim of their own, for seven kinds of items and functions, including
  `Frozen`, a List, a float's bits and functions with effects. Each passed within a minute.
- A scratch copy of the package with a wrong `totals`. An importer that called it and had an unrelated
  claim was still released. So a release doesn't prove all of the package's claims again, as README.md
  said it did. The package's own proofs did refuse that copy.
