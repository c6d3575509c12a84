# runlist
A list for Stet programs that's stored as runs of equal values. It suits data that repeats one value
for thousands of positions at a time, such as a shift roster, a status history or the formats of a
sheet's rows. It behaves like an ordinary list, but its time and memory follow the number of runs.

Add it to a project with `stet add PATH/TO/THIS/FOLDER local/runlist`.

```stet
import local/runlist { RunList }

type Shift = day | night | off

fn main() {
  var roster = RunList.filled(1000, Shift.day)
  roster.fill(300, 600, :night)
  roster.insert(100, :off, count: 2)  // The later items move up by 2.
  Console.print("{roster}")  // [day x 100, off x 2, day x 200, night x 300, day x 400]

  roster.absorb_short_runs(5)
  Console.print("{roster}")  // [day x 302, night x 300, day x 400]

  if roster.longest_run() is some(span) {
    Console.print("{span.value} from {span.start} to {span.end}")  // day from 602 to 1002
  }

  backup = RunList.filled(roster.size(), Shift.night)
  clashes = roster.zip(backup, (own, other) => own == other)
  Console.print("{clashes}")  // [false x 302, true x 300, false x 400]
}
```

demo/main.stet is a longer example, with a year of a machine's status, second by second.

## Calls
Items can be of any type that owns its data and can be compared and copied. Positions count from 0,
and a range includes its start but not its end. Below, r is the number of runs in the lists involved.

| Call | What it does | Time |
|-|-|-|
| `RunList<T>.new()`, `RunList.filled(count, value)` | Makes an empty list, or one of a single run. | O(1) |
| `RunList.of(items)`, `to_list()` | Converts from and to a plain list. | O(items) |
| `RunList.of_runs(runs)`, `runs()` | Converts from and to `Run { value, count }`s, as for saving. | O(r) |
| `size()`, `is_empty()`, `run_count()` | Counts the items or the runs. | O(1) |
| `get(index)` | Returns an item, or none. | O(log r) |
| `run_at(index)`, `longest_run()` | Returns a whole run as a `Span { value, start, end }`, or none. | O(log r) |
| `slice(start, end)` | Returns a range as a list of its own. | O(log r) |
| `set(at, value)`, `fill(start, end, value)` | Overwrites an item or a range. | O(log r) |
| `insert(at, value, count = 1)`, `push(value, count = 1)` | Adds copies of a value. | O(log r) |
| `remove(at)`, `remove_range(start, end)` | Removes an item or a range. | O(log r) |
| `splice(start, end, other)`, `append(other)` | Puts another list in place of a range, or at the end. | O(log r) |
| `map(change)` | Makes a new list, calling `change` once for each run. | O(r) |
| `zip(other, combine)` | Combines two lists of the same size, calling `combine` once for each stretch where neither changes. | O(r) |
| `absorb_run_at(at)` | Gives a run the value of its longer neighbor, the earlier on a tie. | O(log r) |
| `absorb_short_runs(min_count)` | Does that to the shortest run, until none has fewer than `min_count` items or only one is left. | O(log r) for each run absorbed |
| `==`, `"{list}"` | Compares two lists' items, or prints the runs. | O(r) |

A copy of a list takes O(1) and shares its memory, so keeping versions for undo is cheap. An edit
also frees the runs that it removes, if no other list shares them.

test/scale.stet times a list of a million runs and half a trillion items. On our machine, a lookup
took about 1 µs, an insert or a fill 3 µs, a map 0.1 s, and absorbing the runs below the
median length 2 s.

## What's proved
- After each edit, the list holds exactly what a plain list would, and each way of making or reading
  one agrees with that. So does `==`.
- The runs that `runs()` returns expand to those items. None is empty, and no two neighbors are equal.
- When `map` or `zip` succeeds, it gives what it would item by item, for a function with no effects.
- `longest_run` returns a whole run of the list. None is longer, and no earlier one is as long.
- A run is absorbed into its longer neighbor, the earlier on a tie, and the shortest goes first.
  Absorbing short runs comes to an end, keeps the size, and changes no item of a run that was long
  enough. It leaves no short run, unless that's the whole list.
- The tree stays balanced, and is never deeper than 2 log2(r) + 1.

The proofs are checked for lists of Int, and for the demo's calls on Bools and a variant. They don't
hold for floats, whose `==` isn't exact (see NOTES.md), and they cover only calls that return.

**Checked at run time:** a position outside the list, a negative count, zipping lists of different
sizes, or an edit that makes a list longer than an Int can count is the caller's mistake, and panics.
But `get` and `run_at` return none for such a position, and `of_runs` fails with `TooLong`.

**Only tested:** that other calls never panic, the times above, printing, how often `map` and `zip`
call their function, and that they pass on its failures. tests/model.tests compares the package with
a plain list through generated edits.
