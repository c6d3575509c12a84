# runlist
runlist is a list for Stet programs that's stored as runs of equal values. It suits data that repeats
one value for thousands of positions at a time, such as a shift roster, a status history or the
formats of a sheet's rows. It behaves like an ordinary list, but its time and memory follow the number
of runs.

## Getting started
Add it to a project with `stet add PATH/TO/THIS/FOLDER local/runlist`. This program then edits a
roster, clears its short runs and compares it with another.

```stet
import local/runlist { RunList }

type Shift = day | night | off

fn main() {
  var roster = RunList.filled(1000, Shift.day)
  roster.fill(300, 600, :night)
  roster.insert(100, :off, count: 2)  // The later items move up by 2.
  Console.print("{roster}")  // [day x 100, off x 2, day x 200, night x 300, day x 400]

  roster.absorb_short_runs(5)
  Console.print("{roster}")  // [day x 302, night x 300, day x 400]

  if roster.longest_run() is some(span) {
    Console.print("{span.value} from {span.start} to {span.end}")  // day from 602 to 1002
  }

  backup = RunList.filled(roster.size(), Shift.night)
  clashes = roster.zip(backup, (own, other) => own == other)
  Console.print("{clashes}")  // [false x 302, true x 300, false x 400]
}
```

demo/main.stet is a longer example, which also asks questions of a year of a machine's status.

Items can be of any type that owns its data and can be compared and copied. They're *loose* if `==`
isn't true just of identical items, as with a float, a Set, a Map, a Deque, a type with its own
`equals` such as a RunList, or anything that holds one. Read "Floats and other loose items" before you
store those.

## What's proved and what's only tested
These are proved for lists of any size, but only for some item types, as explained below.
- After each edit, the list holds exactly what a plain list would. Each way of making, reading or
  comparing one agrees with that.
- The list's runs expand to those items. None is empty, and no two neighbors are equal.
- `map` and `zip` give what they would item by item, if your function has no effects and doesn't fail.
- `longest_run` returns a whole run of the list. None is longer, and no earlier one is as long.
- A run is absorbed into its longer neighbor, the earlier on a tie.
- Absorbing by a minimum gives what absorbing the shortest run each time would. It keeps the size, and
  changes no item outside its range or in a run that was long enough. It leaves no short run wholly in
  the range, unless the list has only one run. If the range is the whole list, both calls that absorb
  by a minimum give the same.
- Each question gives what going through the items would, if your test has no effects and the call
  doesn't fail. Each match is whole and none is missed, and the totals add up to the range's length.
- The tree that holds r runs stays balanced, and is never deeper than log2(r).
- A valid call, other than printing, ends and doesn't panic, unless it runs out of memory or stack.
  That's proved for one record type, with one function each for `map`, `zip` and the questions.

Stet proves generic code for the types and functions that it's used with. Here those include Int, a
record with a Text in it, and those of the demo and the benchmarks. Others run the same code, but
aren't covered, and loose items can't be. To have a rule proved for your own type, claim it on a
function that calls the package. The claims are in runlist.stet, questions.stet and proved.stet, in
the terms of meaning.stet.

These are only tested, in tests/ and by the scripts in test/.
- Calls cost what this page says. They're tried on up to 2^51 runs and 2^60 items, where one that
  visited them all would never finish, and under loose limits on time and memory.
- Your functions are called as often as this page says, in order, and their failures reach you.
- Lists print as shown, and calls have enough stack.
- Lists of loose items work, and absorbing keeps their NaNs and still ends.
- Threads can edit their own copies of one list.
- The programs in test/importers can be released.

The tests also compare the package with a plain list that shares no code with it or with the claims.

## Calls
Positions count from 0, and a range includes its start but not its end. Below, r is the number of runs
in the lists involved.

| Call | What it does | Time |
|-|-|-|
| `RunList<T>.new()`, `RunList.filled(count, value)` | Makes an empty list, or one of a single run. | O(1) |
| `RunList.of(items)`, `to_list()` | Converts from and to a plain list. | O(items) |
| `RunList.of_runs(runs)`, `runs()` | Converts from and to `Run { value, count }`s, as for saving. | O(r) |
| `size()`, `is_empty()`, `run_count()` | Counts the items or the runs. | O(1) |
| `get(index)` | Returns an item, or none. | O(log r) |
| `run_at(index)`, `longest_run()` | Returns a whole run as a `Span { value, start, end }`, or none. | O(log r) |
| `slice(start, end)` | Returns a range as a list of its own. | O(log r) |
| `set(at, value)`, `fill(start, end, value)` | Overwrites an item or a range. | O(log r) |
| `insert(at, value, count = 1)`, `push(value, count = 1)` | Adds copies of a value. | O(log r) |
| `remove(at)`, `remove_range(start, end)` | Removes an item or a range. | O(log r) |
| `splice(start, end, other)`, `append(other)` | Puts another list in place of a range, or at the end. | O(log r) |
| `map(change)` | Makes a new list, calling `change` once for each run. | O(r) |
| `zip(other, combine)` | Combines two lists, calling `combine` once for each stretch where neither changes. | O(r) |
| `absorb_run_at(at)` | Gives a run the value of its longer neighbor. | O(log r) |
| `absorb_short_runs(min_count)` | Does that to the shortest run, until none has fewer than `min_count` items or only one is left. | O(log r) for each run absorbed |
| `absorb_short_runs_in(start, end, min_count)` | Does the same to just the runs that lie wholly in a range. | O(log r), and as much for each run absorbed |
| `==`, `"{list}"` | Compares two lists' items, or prints the runs. | O(r) |

A call panics on a position outside the list, a backward range, a negative count, zipping lists of
different sizes, or an edit that makes a list longer than an Int can count. But `get` and `run_at`
return none for such a position, and `of_runs` fails with `TooLong`.

### Absorbing in a range
Runs are measured whole, and aren't cut at the range's ends. So a long run stays, however little of it
is in the range, and a short run goes to its longer neighbor even if that lies outside.
- **A short run that lies across an end stays,** so let your ranges overlap if you clean one after
  another.
- **Cleaning up to the end of a growing history can erase an outage that has just begun,** since its
  run is still short. End the range at `size() - 1`, and the last run is kept.
- **A short run just outside the range can grow long enough to stay.** Cleaning 24..26 of
  `[up x 23, down x 1, up x 2]` with a minimum of 3 gives `[up x 23, down x 3]`.

### Questions about a range
A `Match { start, end }` is a nonempty row of neighboring items that all pass your test, and that
can't be extended within the range. So it may cover several runs, and is cut off at the range's ends.
Its positions count from the start of the whole list.

| Call | What it returns |
|-|-|
| `count(start, end, test)` | The number of items that pass. |
| `all_matches(start, end, test, min_length = 1)` | Every match of at least that length, in order. |
| `first_match(start, end, test, min_length = 1)` | The earliest such match, or none. |
| `last_match(start, end, test, min_length = 1)` | The latest such match, or none. |
| `longest_match(start, end, test)` | The longest match, the earliest on a tie, or none. |
| `totals(start, end)` | A `Total { value, count }` for each different value, in order of first appearance in the range. |

A match's `length()` is measured after cutting, and a minimum below 1 acts as 1. The test is asked at
most once for each run that has an item in the range, in order (backward for `last_match`).
`first_match` and `last_match` stop as soon as they know the answer, which may be that too little of
the range is left to hold a match. The others look at every run in the range.

A question takes one lookup, and a small step for each run that it looks at. But `totals` compares
each run with the different values found so far, so **it's quadratic if nearly every run has a value
of its own.**

## Floats and other loose items
Lists of loose items work, with the differences below, but may stop your program's release (see the
next section). To avoid all of that, store a float's `bits()`, or a Set's items as a sorted List.
- **Equal neighbors all read back as the first of them.** So an edit, or absorbing in a range, can turn
  the `-0.0`s after its range into `0.0`s, reorder a Set, or lose a field that your `equals` ignores.
- **An equality with a tolerance isn't supported.** With one, `map` can flatten a whole ramp to its
  first value. Round your readings before you store them instead.
- **A NaN isn't equal to itself,** and nor is an item that holds one. So NaNs that are added one at a
  time are each a run, and each such run is a different value to `totals`.
- **Absorbing by a minimum never overwrites such an item,** even a lone one, though passing over its
  run costs about as much as absorbing it. Other short runs still go, even into a neighbor of NaNs, and
  `absorb_run_at` absorbs whatever run you name.

To have short gaps in your readings absorbed and long ones kept, store an `F64?`, with none for a
missing reading. Unlike NaNs, a row of those is one run, however it was added.

## Releasing a program
Under `must only panic explicitly`, Stet knows a list's size after each call that makes or edits one,
for any item type. You have to check the size of a list from `of_runs` yourself, and a position that a
call returned. If a message names `tail.end`, that is the list's `size()`.

A program with a proved claim of its own has part of the package proved again when it's released,
though not every call that it makes. That takes a minute or so the first time, and can take several
seconds more for each test that you give to a question. The same goes for a loop's `invariant`, and for
a *hard guard*, which `stet check -v` says is "left to the prover of claims". For example, `60 / step`
has one if all that you tested was `steps.min()`.

There are three limits. The first two don't apply if you only call `new`, `filled`, `size`,
`is_empty`, `run_count`, `runs` and `to_list`, and print the list.
- **With loose items, a proved claim, an invariant or a hard guard stops the release,** even if it's
  about something else, as is the claim that a starter project comes with. After up to 10 minutes
  you're told `release: FAILED: 21 claims aren't proved`, or some other number, and none of them is
  yours. Write `tested claim` in place of `claim`, and leave out invariants. Test what a hard guard
  needs just before it, as in `if step <= 0 { panic("…") }`.
- **With any items, a hard guard isn't proved in a function that uses a list,** itself or through what
  it calls. You're told, for example, that "`60 / step` may divide by zero". Test it just before, or
  move it to a function that uses no list.
- **Under `must terminate` or `must not panic`, expect any use of a list to be refused,** even `get`,
  since Stet doesn't use the package's proofs for those lines. Write `claim terminates` and
  `claim never panics except ["deep recursion"]` on your own function instead, as
  test/importers/bits.stet does.

## Speed and memory
The runs are kept in a B-tree, with up to 128 in a leaf. A short run takes about 4 bytes beside its
value, and a long one about 15. Pushing one item at a time is fine.

A copy of a list takes O(1) and shares its memory, so keeping versions for undo is cheap. An edit frees
the runs that it removes, if no other list shares them. But the first edit of a leaf after a copy
copies that leaf's values, and a copy of a list that was last pushed to copies up to 120. If your
values are large, store them as `Frozen<T>`.

These times were measured on our machine, where they vary by about a third from run to run. To time
your own, build bench/year.stet, bench/unusual.stet or test/scale.stet with `stet build FILE`.

| List | Call | Time |
|-|-|-|
| A year of seconds, in 460,000 runs | A push of one item | 1 ns |
| | A lookup, or a search for the next outage | 50 to 100 ns |
| | An edit, with copies kept for undo | 0.7 µs |
| Half a trillion items, in a million runs | An edit | 1 µs |
| | Absorbing in a range of about 20 runs | 4 µs |
| | A count, totals of 10 values, or a map | 5 to 12 ms |
| | Absorbing the runs below the median length | 40 ms |
