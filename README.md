# runlist
A list for Stet programs that's stored as runs of equal values. It suits data that repeats one value
for thousands of positions at a time, such as a shift roster, a status history or the formats of a
sheet's rows. It behaves like an ordinary list, but its time and memory follow the number of runs.

Add it to a project with `stet add PATH/TO/THIS/FOLDER local/runlist`.

```stet
import local/runlist { RunList }

type Shift = day | night | off

fn main() {
  var roster = RunList.filled(1000, Shift.day)
  roster.fill(300, 600, :night)
  roster.insert(100, :off, count: 2)  // The later items move up by 2.
  Console.print("{roster}")  // [day x 100, off x 2, day x 200, night x 300, day x 400]

  roster.absorb_short_runs(5)
  Console.print("{roster}")  // [day x 302, night x 300, day x 400]

  if roster.longest_run() is some(span) {
    Console.print("{span.value} from {span.start} to {span.end}")  // day from 602 to 1002
  }

  backup = RunList.filled(roster.size(), Shift.night)
  clashes = roster.zip(backup, (own, other) => own == other)
  Console.print("{clashes}")  // [false x 302, true x 300, false x 400]
}
```

demo/main.stet is a longer example, with a year of a machine's status, second by second.

## Calls
Items can be of any type that owns its data and can be compared and copied. Positions count from 0,
and a range includes its start but not its end. Below, r is the number of runs in the lists involved.

| Call | What it does | Time |
|-|-|-|
| `RunList<T>.new()`, `RunList.filled(count, value)` | Makes an empty list, or one of a single run. | O(1) |
| `RunList.of(items)`, `to_list()` | Converts from and to a plain list. | O(items) |
| `RunList.of_runs(runs)`, `runs()` | Converts from and to `Run { value, count }`s, as for saving. | O(r) |
| `size()`, `is_empty()`, `run_count()` | Counts the items or the runs. | O(1) |
| `get(index)` | Returns an item, or none. | O(log r) |
| `run_at(index)`, `longest_run()` | Returns a whole run as a `Span { value, start, end }`, or none. | O(log r) |
| `slice(start, end)` | Returns a range as a list of its own. | O(log r) |
| `set(at, value)`, `fill(start, end, value)` | Overwrites an item or a range. | O(log r) |
| `insert(at, value, count = 1)`, `push(value, count = 1)` | Adds copies of a value. | O(log r) |
| `remove(at)`, `remove_range(start, end)` | Removes an item or a range. | O(log r) |
| `splice(start, end, other)`, `append(other)` | Puts another list in place of a range, or at the end. | O(log r) |
| `map(change)` | Makes a new list, calling `change` once for each run. | O(r) |
| `zip(other, combine)` | Combines two lists of the same size, calling `combine` once for each stretch where neither changes. | O(r) |
| `absorb_run_at(at)` | Gives a run the value of its longer neighbor, the earlier on a tie. | O(log r) |
| `absorb_short_runs(min_count)` | Does that to the shortest run, until none has fewer than `min_count` items or only one is left. It keeps NaNs (see "Missing readings"). | O(log r) for each run absorbed |
| `absorb_short_runs_in(start, end, min_count)` | Does the same to just the runs that lie wholly in a range. See below. | O(log r), and as much for each run absorbed |
| `==`, `"{list}"` | Compares two lists' items, or prints the runs. | O(r) |

A copy of a list takes O(1) and shares its memory, so keeping versions for undo is cheap. An edit
also frees the runs that it removes, if no other list shares them.

## Absorbing in a range
`absorb_short_runs_in` clears the flicker from one part of a history, and changes no item outside it.

```stet
import local/runlist { RunList }

type Status = up | down

fn main() {
  var history = RunList.filled(24, Status.up)
  for hour in [3, 14, 20] { history.set(hour, :down) }

  history.absorb_short_runs_in(12, 24, 2)
  Console.print("{history}")  // [up x 3, down x 1, up x 20]
}
```

Runs are measured whole, and aren't cut at the range's ends. So a long run stays, however little of it
is in the range, and a short run goes to its longer neighbor even if that lies outside. A short run
that lies across an end stays too, so let your ranges overlap if you clean one after another.
- **Cleaning up to the end of a growing history can erase an outage that has just begun,** since its
  run is still short. End the range before the last item, at `size() - 1`, and the last run is kept.
- **A short run just outside the range can grow long enough to stay.** Cleaning 24..26 of
  `[up x 23, down x 1, up x 2]` with a minimum of 3 gives `[up x 23, down x 3]`.

The runs outside the range aren't visited, but for the one at each end. If about 1 in 128 or more of
those inside are short, they're all read in one sweep, which is much quicker than a lookup for each.

## Missing readings
`absorb_short_runs` and `absorb_short_runs_in` never overwrite an item that isn't equal to itself,
such as a NaN or a record that holds one, however short its run. So they leave even a lone NaN. Other
short runs still go, even into a neighbor of NaNs, and `absorb_run_at` absorbs whatever run you name.
Each short run of NaNs that's passed over costs about as much as one that's absorbed.

To have short gaps absorbed and long ones kept, store an `F64?`, with none for a missing reading.
Unlike NaNs, a row of those is one run, however it was added.

```stet
import local/runlist { RunList }

fn main() {
  nan = 0.0 / 0.0
  var readings = RunList<F64?>.new()
  for reading in [20.5, 20.5, nan, 20.5, nan, nan, nan, 21.0, 21.0] {
    readings.push(if reading.is_nan() { none } else { reading })
  }

  readings.absorb_short_runs(2)
  for run in readings.runs() {
    Console.print("{run.value else nan} x {run.count}")  // 20.5 x 4, NaN x 3 and 21 x 2
  }
}
```

## Questions about a range
Each question takes a range, and all but `totals` take your test of an item. A `Match { start, end }`
is a nonempty row of neighboring items that all pass, and that can't be extended within the range. So
it may cover several runs, and is cut off at the range's ends. Its positions count from the start of
the whole list.

```stet
import local/runlist { RunList }

type Status = up | down | service

fn is_out(status: Status) -> Bool { status is :down | :service }

fn main() {
  var history = RunList.filled(24, Status.up)
  history.fill(5, 7, :down)
  history.fill(7, 10, :service)
  history.fill(14, 20, :down)

  Console.print("{history.count(0, 24, is_out)}")  // 11
  for outage in history.all_matches(6, 24, is_out) {
    Console.print("{outage.start} to {outage.end}")  // 6 to 10, and then 14 to 20
  }

  if history.first_match(0, 24, status => status is :down, min_length: 3) is some(outage) {
    Console.print("{outage.length()} from {outage.start}")  // 6 from 14
  }

  for total in history.totals(6, 24) {
    Console.print("{total.value} {total.count}")  // down 7, service 3 and up 8
  }
}
```

| Call | What it returns |
|-|-|
| `count(start, end, test)` | The number of items that pass. |
| `all_matches(start, end, test, min_length = 1)` | Every match of at least that length, in order. |
| `first_match(start, end, test, min_length = 1)` | The earliest such match, whole, or none. |
| `last_match(start, end, test, min_length = 1)` | The latest such match, whole, or none. |
| `longest_match(start, end, test)` | The longest match, the earliest on a tie, or none. |
| `totals(start, end)` | A `Total { value, count }` for each different value, in order of first appearance in the range. |

Lengths are measured after cutting, and a minimum below 1 acts as 1. The test is asked at most once
for each run that has an item in the range, in order (backward for `last_match`), and its failure
reaches you. `first_match` and `last_match` stop as soon as they know the answer, which may be that
too little of the range is left to hold a match.

A question takes one lookup, and a small step for each of the k runs that it looks at. It doesn't
copy them. `totals` also compares each run's value with the different values found so far, since items
needn't have a hash or an order. So for d different values it takes up to k × d comparisons, which
is quadratic if nearly every run has a value of its own. Each run of NaNs counts as one.

## Speed and memory
The runs are kept in a B-tree, with up to 128 in a leaf, or 32 if they're long. A short run takes
about 4 bytes beside its value, and a long one about 15. Pushes gather outside the tree until they
fill a leaf, so pushing one item at a time is fine.

Values are stored in the leaves. So the first edit of a leaf after a copy copies that leaf's values,
and a copy of a list that was last pushed to copies up to 120. If your values are large, store them
as `Frozen<T>`.

These times are from our machine, where they vary by about a third from run to run.

| Program | What it does | Time |
|-|-|-|
| bench/year.stet | Records a year of seconds, pushing one at a time | 1 ns a push |
| | Looks up scattered items among 460,000 runs | 50 ns each |
| | Finds the next outage from scattered places | 0.1 µs each |
| | Makes scattered edits, and keeps copies for undo | 0.7 µs each |
| | All of that, with maps, zips, absorbing and 1,000 sheets | 1.3 s, in 80 MB |
| test/scale.stet | Edits a list of a million runs and half a trillion items | 1 µs each |
| | Counts the items that pass a test | 5 ms |
| | Totals them, with 10 different values | 7 ms |
| | Maps it | 12 ms |
| | Absorbs the runs below the median length | 40 ms |
| | Does that in a range of about 20 runs | 4 µs each |
| | Does that in a range of nearly all of them | 40 ms |

bench/unusual.stet times other uses, such as tiny lists and a copy before every edit. Build a
benchmark with `stet build FILE` to time it.

## Releasing a program
Under `must only panic explicitly`, Stet knows a list's size after each call that makes or edits one,
for any item type. So the first example above is released as it is. You have to check the size of a
list from `of_runs` yourself, and a position that a call returned. If a message names `tail.end`, that
is the list's `size()`.

A program with any proved claim of its own has part of the package proved again when it's released,
though not every call that it makes. That takes a minute or so the first time, and can take several
seconds more for each test that you give to a question. The same goes for a program with a *hard
guard*, which `stet check -v` says is "left to the prover of claims". For example, `60 / step` has one
if all that you tested was `steps.min()`.

The first two limits below don't apply if you only call `new`, `filled`, `size`, `is_empty`,
`run_count`, `runs` and `to_list`, and print the list.

- **With floats or other loose items, a proved claim or a hard guard stops the release,** even if it's
  about something else. So does a loop's `invariant`, or the claim that a starter project comes with.
  The package's claims don't hold for such items (see "What's proved"). After up to 10 minutes you're
  told `release: FAILED: 21 claims aren't proved`, or some other number, and none of them is yours.
  Write `tested claim` in place of `claim`, and leave out invariants. Test what a hard guard needs just
  before it, as test/importers/division_checked.stet does with `if step <= 0 { panic("…") }`.
- **With any items, a hard guard isn't proved in a function that uses a list,** itself or through what
  it calls. You're told, for example, that "`60 / step` may divide by zero". Test it just before, as
  above, or move it to a function that uses no list, as test/importers/division_moved.stet does.
- **Under `must terminate` or `must not panic`, expect any use of a list to be refused,** and not only
  an edit, whatever its items. Stet doesn't use the package's proofs for those lines, so only the very
  simplest calls get through, and `get` doesn't. Write `claim terminates` and
  `claim never panics except ["deep recursion"]` on your own function instead, as
  test/importers/bits.stet does.

## What's proved
These are proved for lists of any size, but only for some item types and functions (see "Where the
proofs stop"). The claims are on each call in runlist.stet and questions.stet, in the terms of
meaning.stet, and in proved.stet.
- After each edit, the list holds exactly what a plain list would, and each way of making or reading
  one agrees with that. So does `==`.
- The runs that `runs()` returns expand to those items. None is empty, and no two neighbors are equal.
- `map` and `zip` give what they would item by item, if your function has no effects and doesn't fail.
- `longest_run` returns a whole run of the list. None is longer, and no earlier one is as long.
- A run is absorbed into its longer neighbor, the earlier on a tie.
- `absorb_short_runs` gives the same list as absorbing one run at a time, the shortest first. It comes
  to an end, keeps the size, and changes no item of a run that was long enough. It leaves no short
  run, unless the list has only one run.
- `absorb_short_runs_in` does the same for the runs that lie wholly in the range, and changes no item
  outside it. If the range is the whole list, it gives what `absorb_short_runs` does.
- `count` and the four searches give what going through the items would, if your test has no effects
  and the call doesn't fail. Each match is whole, and none is missed, so "none" means that there is
  none.
- `totals` gives each different value once, in order of first appearance, with its number of items.
  The numbers add up to the range's length.
- The tree stays balanced, and is never deeper than log2(r).
- A valid call comes to an end and doesn't panic, unless it runs out of memory or stack. That leaves
  out printing. It's proved for one item type, a record with a Text in it, and for one function each
  of `map`, `zip` and the questions.

**Where the proofs stop.** Stet proves generic code for the item types and functions that it's used
with. Here those include Int, a record with a Text in it, and the demo's and benchmarks' types and
functions. Others run the same code, but aren't covered. To have a rule proved for yours, claim it on a
function of your own that calls the package.

**Floats, Sets and other items with a loose `==`.** The proofs need `==` to be true just of identical
items. That isn't so of a float, a Set, a Map, a Deque or a type with its own `equals`, such as a
RunList, or of an item that holds one. Such lists work, but nothing above is proved of them, and:
- Equal neighbors all read back as the first of them. So an edit, or absorbing in a range, can turn
  the `-0.0`s after its range into `0.0`s, or lose a field that your `equals` ignores.
- **An equality with a tolerance isn't supported.** With one, `map` can flatten a whole ramp to its
  first value. Round your readings before you store them instead.
- NaNs that are added one at a time are each a run, and absorbing keeps them (see "Missing readings").
- Your program may not be released (see "Releasing a program").

To avoid all that, store a float's `bits()`, or a Set's items as a sorted List. NOTES.md has more.

**Checked at run time:** a position outside the list, a backward range, a negative count, zipping
lists of different sizes, or an edit that makes a list longer than an Int can count is the caller's
mistake, and panics. But `get` and `run_at` return none for such a position, and `of_runs` fails with
`TooLong`.

**Only tested:**
- What calls cost. tests/cost.tests makes each O(log r) call on 2^51 runs, and each O(r) call on 2^60
  items, so one that visited them all would never finish. It absorbs in ranges of such lists and asks
  questions of them too, and limits the memory that questions and copies may take. test/scale.stet
  gives the main calls loose time limits on a million runs, which only a far slower call would break.
  The times under "Speed and memory" are only measured.
- `map` and `zip` call their function as often as the table says, in order, and pass on its failures.
- A question asks its test of the right runs, in order, stops when it should, and passes on a failure.
- Lists print as shown, and calls have enough stack.
- Which programs can be released, in the scripts in test/.
- All that lists of floats do. test/floats.sh releases a program that imports the package, and
  compares it with a plain list of runs, on lists of tens of thousands of runs.
- Absorbing keeps each item that isn't equal to itself, and still ends, in tests/missing.tests.
- Edits, maps, zips and questions of lists of Sets and of RunLists, and threads editing their own
  copies of one list, in tests/items.tests.

tests/model.tests also compares the package with a plain list, which shares no code with the claims.
