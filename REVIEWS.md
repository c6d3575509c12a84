# Reviews

## 2027-01-07, of f3b20e3
I found one bug, which blocks a release. I found no wrong answer, panic or hang in a list's calls.

### Bug: a float program with no claims of its own can be refused a release
Add the package to a new project, make this its src/main.stet, and run `stet release`.

```stet
must only panic explicitly

import local/runlist { RunList }

fn main() {
  var history = RunList<F64>.filled(24, 20.5)
  history = history.zip(history.map(x => max(x, 21.5)), (a, b) => min(a, b))
  Console.print("{history}")
}
```

- **Right answer:** it's released, and prints `[20.5 x 24]`. It has no claims, and README.md said that
  such a float program can be released, and that `must only panic explicitly` is "fine". The same
  program with `RunList<Int>`, 20 and 21 is released.
- **What happened:** after 9 minutes, `release: FAILED: 19 claims aren't proved`, all of them the
  package's. The program's own line is only mentioned in a warning, some 70 lines down.
- It's released without the `must` line, or if it compares the two sizes itself before the `zip`.
  README.md now gives that way around it.
- A float program whose guard really is unproved (`fill(5, 7, …)` right after `filled(24, …)`) also
  takes 10 minutes, and fails on the package's claims. With Ints it's told its own line in 24 s.

### For the owner to decide
Each of these follows a rule in README.md or NOTES.md, but could hurt a user.
1. **Absorbing in a range can overwrite data outside it, if the item type has its own `equals`.** Take
   shifts that are equal by name alone: Ann's day x 3, off x 1, Bo's day x 1000. After
   `absorb_short_runs_in(3, 4, 2)`, all of Bo's shifts read back as Ann's. Likewise `-0.0`s after the
   range become `0.0`. You settled that equal items count as the same, but the later ticket says "No
   item outside the range changes", for every kind of item.
2. **A long gap of NaNs is replaced by made-up readings.** Push 20.5 x 100, then 3,600 NaNs one at a
   time, then 21 x 100. Absorbing with a minimum of 5 gives `[20.5 x 3700, 21 x 100]`, since each NaN
   is a run of its own. Pushed in one call, the gap stays. Even an empty `remove_range` splits a run
   of NaNs: after one at the third of 6 NaNs, the same minimum absorbs all 6.
3. **`totals` can take a minute.** It took 69 s on 460,000 different Ints, and 45 s on four days of
   NaNs pushed once a second.
4. **Cleaning up to the end of a growing history can erase a real outage.** The last run counts as
   short even if it has only just begun. Take up x 24, and ten times push down x 2 and clean those two
   with a minimum of 3. That gives `[up x 44]`, though it was down for 20 in a row.
5. **Cleaning day by day either leaves a flicker, or changes the day before** (the open question in
   NOTES.md). With up x 23, down x 2, up x 23 and a minimum of 3, cleaning 0..24 and 24..48 changes
   nothing. Overlapping the ranges, as README.md advises, changes item 23, which may have been reported.
6. **A float program with any proved claim is refused,** as README.md says, but it took nearly 10
   minutes to be told so.

### What I tried
- Some 230,000 random steps in an optimized importer, against a model of my own: edits, splicing a
  list into itself, both ways of absorbing, `map`, `zip` and the six questions. They had many ties,
  ranges at and beside the edges of runs, sizes up to the largest Int, and copies made beforehand. The
  13 item types included Bool, an empty record, nested optionals, `Frozen`, Maps and RunLists.
- Absorbing 11 awkward shapes, whole and in a range, at 500,000 and 2,000,000 runs. The time stayed
  about linear, and under 0.11 s.
- README.md's three examples, runs written as JSON, and lists of up to 2^61 runs in JavaScript and Wasm
  builds, which gave the native answers.
- Releases of importers with a claim of their own, for seven kinds of items and functions, including
  `Frozen`, a List, a float's bits and functions with effects. Each passed within a minute.
- A scratch copy of the package with a wrong `totals`. An importer that called it and had an unrelated
  claim was still released. So a release doesn't prove all of the package's claims again, as README.md
  said it did. The package's own proofs did refuse that copy.

## 2027-01-07, a second review of the same code, at 47db10f
I found two more bugs that block a release, both under `must only panic explicitly`. I found no wrong
answer, panic or hang in a list's calls. To see either, add the package to a new project, make the
program its src/main.stet, and run `stet release`. Both also happen at 0401949, before the last ticket.
I didn't work out how much of either is the toolchain's.

### Bug 1: a float program is refused over code that doesn't touch its list
It ends like the bug above, but README.md's way around that doesn't help, as there's no range or size
to check.

```stet
must only panic explicitly

import local/runlist { RunList }

fn print_rates(steps: [Int]) {
  if steps.min() is some(least) and least > 0 {
    for step in steps { Console.print("{60 / step} an hour") }
  }
}

fn main() {
  print_rates(Env.args().filter_map(arg => arg.to_int()))
  Console.print("{RunList<F64>.filled(24, 20.5)}")
}
```

- **Right answer:** it's released. It has no claims and makes no call that needs a check, which is all
  that README.md asks. It's released with `RunList<Int>`, or with a plain List of floats.
- **What happened:** `release: FAILED: 19 claims aren't proved`, all of them the package's. The output
  names no line of the program.
- It's released with a needless `if step > 0` around the division.

### Bug 2: using a list of Ints stops an unrelated division from being proved
```stet
must only panic explicitly

import local/runlist { RunList }

fn main() {
  steps = Env.args().filter_map(arg => arg.to_int())
  if steps.min() is some(least) and least > 0 {
    for step in steps { Console.print("{60 / step} an hour") }
  }

  Console.print("{RunList<Int>.filled(24, 20)}")
}
```

- **Right answer:** it's released, as it is with `List.filled(24, 20)`. The list comes after the
  division and has nothing to do with it, and README.md gives no such limit for Ints.
- **What happened:** the release fails with "`60 / step` may divide by zero".
- It's released if the loop is moved to a function of its own.

### For the owner to decide
1. **README.md's first example is refused under `must only panic explicitly`,** though it has no
   floats. `fill(300, 600, …)` after `filled(1000, …)` gets "Can't prove `roster.tail.end >= 600`",
   which names a private field. A plain List's `filled` and `fill` are released. Testing the size first
   gets around it, but README.md only tells float programs to do so.
2. **Stet's own tool starter can't be released once it makes a list of floats,** since it comes with a
   claim. So do the default server, daemon, terminal and raw-server starters, which I didn't release.
   A loop's `invariant` also sets off the package's proofs, which README.md doesn't say.
3. **`must terminate` and `must not panic` also refuse a program that never edits a list,** and only
   calls `filled` and `size`. README.md and NOTES.md only warn of one that edits.
4. **Absorbing in a range can turn a flicker into an outage that's long enough to stay.** With up x 23,
   down x 1, up x 2, cleaning 24..26 with a minimum of 3 gives `[up x 23, down x 3]`. Cleaning the whole
   list gives `[up x 26]`. NOTES.md allows it: a short run outside the range can grow.
5. **`zip` breaks up a gap of NaNs that was pushed in one call,** so absorbing then overwrites it. Zip
   20.5 x 100, NaN x 3600, 21 x 100 with a list that changes every 3 items, keeping the first's items.
   A minimum of 5 then gives `[20.5 x 3699, 21 x 101]`. README.md and NOTES.md don't name `zip` for this.
6. **With an `equals` that has a tolerance, `map` can flatten a whole ramp.** Take readings that are
   equal within 0.5, from 0 to 99, and map each to 0.4 times itself. That gives one run of 0, though
   the last should be about 39.6. `RunList.of` on the same results gives 50 runs, ending in 39.2. Stet
   advises against such an `equals`, but README.md says that lists of types with their own `equals` work.

### What I tried
- Other kinds of importer: a Python library (18,000 random steps on odd texts against a model in
  Python, with snapshots and a caller's mistakes), a web page with undo, and the package's own release.
- Releases, with a claim of the program's own, for nine more item types, including Decimal, Moment,
  Box, arrays, i128, ranged Ints and a recursive variant. All passed.
- Releases of float programs with `where`, `require`, a table, `claim never uses`, another package's
  claims, or a check before each edit. All passed.
- Items of up to 32 KB in lists of about 2^60 runs, in threads and tasks. None ran out of stack.
- An item type that holds a RunList of itself, a list as a constant, and saved runs with negative or
  too large counts, which were refused.
- Eleven patterns of use on 1,000 and 4,000,000 runs, such as a rolling window, moving blocks, and
  cleaning after every push. The slowest step took 63 µs. The benchmarks give the same answers as
  before the last ticket, in about the same time.
- Memory after seven ways of building millions of runs, which was 12 to 21 bytes a run with Ints, and
  3 million rounds of copies and edits, which stayed under 3 MB.
