// A list that's stored as runs of equal values, for data that repeats one value for thousands of
// positions at a time, such as a shift roster, a status history or the formats of a sheet's rows.
//
// Positions count from 0, and a range includes its start but not its end. In the costs below, r is
// the number of runs. As with a List, it's the caller's mistake to edit or slice outside the list,
// and so is making it longer than an Int can count.
//
// A call that makes or edits a list claims its size on a line that doesn't mention `items()`. Stet
// proves that much quickly and for any item type, and an importer's guards can then rely on it.

pub module

part tree, bounds, leaf, branch, edits, splice, flat, tail, bulk, reading, meaning
part absorb, sweep, finger, questions
part proofs/lists
part proofs/edges
part proofs/trees
part proofs/branches
part proofs/flats
part proofs/splices
part proofs/tails
part proofs/leaves, proofs/stretches, proofs/merging
part proofs/ranges, proofs/absorbing, proofs/sweeping
part proofs/matches

// A number of items.
pub type Count = Int where it >= 0

// A value, and the number of times that it repeats.
pub data Run<T: Owned> { value: T, count: Count }

// A run and its place in a list, from `start` up to `end`.
pub data Span<T: Owned> { value: T, start: Count, end: Count }

// The counts given to `of_runs` add up to more than an Int can hold.
pub data TooLong {}

TooLong is Shown {
  fn text(self) -> Text { "the runs have more items than an Int can count" }
}

// Copying a RunList takes constant time, and editing the copy leaves the original as it was. The
// two share the tree, and each has its own tail, of up to `max_tail_runs` runs.
pub type RunList<T: Owned + Equal + Copy> { tree: Tree<T>, tail: Flat<T> }
  claim @tree.is_sound() and @tail.values.size <= max_tail_runs
  // The tail starts where the tree ends, and its first run doesn't merge with the tree's last.
  claim @tail.start() == @tree.size() and stay_apart(@tree.items(), @tail.items())

// Lists with the same items have the same runs, though their trees may differ in shape.
RunList<T> is Equal {
  fn equals(self, other: Self) -> Bool {
    claim result == (@items() == other.items())

    proof if @items() == other.items() { runs_are_unique(@runs(), other.runs()) }
    @size() == other.size() and @run_count() == other.run_count() and @runs() == other.runs()
  }
}

// A list prints as its runs, as in "[day x 5, off x 2]".
pub RunList<T: Shown> is Shown {
  fn text(self) -> Text {
    "[{@runs().map(run => "{run.value} x {run.count}").join(", ")}]"
  }
}

pub fn RunList.new() -> RunList<T> {
  claim result.items().is_empty()

  RunList { tree: :empty, tail: Flat {} }
}

// Makes a list that holds one value `count` times.
pub fn RunList.filled(count: Count, take value: T) -> RunList<T> {
  claim result.items() == repeated(old value, count)
  claim result.size() == count

  // A push would reach a `proved require`, which this mustn't (see reading.stet).
  RunList { tree: :empty, tail: Flat.filled(count, value) }
}

// Makes a list of these items.
pub fn RunList.of(items: [T]) -> RunList<T> {
  claim result.items() == items
  claim result.size() == items.size

  var list = RunList<T>.new()
  for done, value in items {
    invariant list.items() == items[..done]

    // Unlike `push`, this only copies the first item of each run.
    if list.tail.ends_with(value) { list.tail.lengthen(1) } else { list.push_other(value, 1) }
  }

  list.flush()
  list
}

// Makes a list from runs, in O(r). Empty runs are dropped, and equal neighbors are merged.
pub fn RunList.of_runs(runs: [Run<T>]) -> RunList<T> fails TooLong {
  claim fails == (expanded(runs).size > Int.max_value())
  claim if succeeds { result.items() == expanded(runs) }

  var list = RunList<T>.new()
  for done, run in runs {
    invariant list.items() == expanded(runs[..done])

    proof expanded_in_parts(runs, done + 1)
    if run.count > Int.max_value() - list.size() { fail TooLong {} }
    list.push(run.value, run.count)
  }

  list.flush()
  list
}

// The number of items.
pub fn RunList.size(self) -> Count {
  claim result == @items().size

  @tail.end
}

pub fn RunList.is_empty(self) -> Bool {
  claim result == @items().is_empty()

  @size() == 0
}

pub fn RunList.run_count(self) -> Count {
  claim result == count_runs(@items())

  proof {
    count_runs_in_parts(@tree.items(), @tail.items())
    spread_is_measured(@tail.values, @tail.edges())
  }

  @tree.summary().run_count + @tail.values.size
}

// Returns the item at an index, or none if that's outside the list, in O(log r).
pub fn RunList.get(self, index: Int) -> read T? {
  claim result == @items().get(index)

  if 0 <= index < @size() { @item(index) } else { none }
}

// Returns the whole run that holds an item, or none if the index is outside the list, in O(log r).
pub fn RunList.run_at(self, index: Int) -> Span<T>? {
  claim (result is none) == (@items().get(index) is none)
  claim if result is some(span) {
    is_run(@items(), span.start, span.end)
      and span.start <= index < span.end
      and span.value == @items()[index]
  }

  if 0 <= index < @size() { @run_around(index).span() } else { none }
}

// Returns the longest run, the earliest on a tie, or none if the list is empty, in O(log r).
pub fn RunList.longest_run(self) -> Span<T>? {
  claim (result is none) == @items().is_empty()
  claim if result is some(span) {
    length = span.end - span.start
    is_run(@items(), span.start, span.end)
      and span.value == @items()[span.start]
      and (every at in 0..@size() { run_length(@items(), at) <= length })
      and (every at in 0..span.start { run_length(@items(), at) < length })
  }

  if @is_empty() { return none }

  proof @has_runs_of_both()
  var longest = @tree.summary().longest, in_tail: Int? = none
  for run in 0..@tail.values.size {
    spec edges = @tail.edges()

    invariant every at in 0..edges[run] { run_length(@items(), at) <= longest }
    invariant if in_tail is some(best) {
      0 <= best < run
        and edges[best + 1] - edges[best] == longest
        and every at in 0..edges[best] { run_length(@items(), at) < longest }
    } else {
      longest == @tree.summary().longest and (run == 0 or longest > 0)
    }

    proof @has_tail_run(run)
    length = @tail.run(run).length()
    if length > longest { (longest, in_tail) = (length, run) }
  }

  if in_tail is some(run) {
    proof @has_tail_run(run)
    return @tail.run(run).span()
  }

  @tree.first_extreme(longest).span()
}

// Returns the runs in order, in O(r).
pub fn RunList.runs(self) -> List<Run<T>> {
  claim is_merged(result) and expanded(result) == @items()
  claim result.size == @run_count()

  // `whole` and `Flat.run` would reach a `proved require`, which this mustn't (see reading.stet).
  var runs = List<Run<T>>()
  runs.reserve_exact(@run_count())
  @tree.add_runs(edit runs)
  for run, value in @tail.values {
    invariant is_merged(runs) and expanded(runs) == @items()[..@tail.edges()[run]]

    proof {
      @has_tail_run(run)
      if runs.size > 0 { last_run_is_whole(runs) }
    }

    runs.push(Run { value, count: @tail.end_of(run) - @tail.starts[run] })
  }

  runs
}

// Expands the runs into a plain list, which takes time and memory for every item.
pub fn RunList.to_list(self) -> List<T> {
  claim result == @items()

  var items = List<T>()
  runs = @runs()
  for done, run in runs {
    invariant items == expanded(runs[..done])

    items.grow_by(run.count, run.value)
  }

  items
}

// Returns the items from `start` up to `end` as a list of their own, in O(log r).
pub fn RunList.slice(self, start: Int, end: Int) -> RunList<T> {
  require 0 <= start <= end <= @size()
  claim result.items() == @items()[start..end]
  claim result.size() == end - start

  tree = if end <= @tail.start() { @tree.slice(start, end) } else { @whole().slice(start, end) }
  RunList { tree, tail: Flat { end: end - start } }
}

// Puts the items of `other` in place of those from `start` up to `end`, and shifts the later ones.
// This and the edits below take O(log r), however many runs they add or remove.
pub fn RunList.splice(edit self, start: Int, end: Int, other: RunList<T>) {
  require 0 <= start <= end <= @size()
  require other.size() - (end - start) <= Int.max_value() - @size()
  spec before = (old self).items()
  claim @items() == before[..start] + other.items() + before[end..]
  claim @size() == old @size() - (end - start) + other.size()

  @flush()
  @tree.splice(start, end, :tree(other.whole()))
  @tail.end += other.size() - (end - start)
}

// Inserts `count` copies of a value before the item at `at`, or at the end if that's the size.
pub fn RunList.insert(edit self, at: Int, take value: T, count: Count = 1) {
  require 0 <= at <= @size()
  require @size() <= Int.max_value() - count
  spec before = (old self).items()
  claim @items() == before[..at] + repeated(old value, count) + before[at..]
  claim @size() == old @size() + count

  @flush()
  @tree.splice(at, at, Middle.filled(count, value))
  @tail.end += count
}

// Adds `count` copies of a value at the end.
pub inline fn RunList.push(edit self, take value: T, count: Count = 1) {
  require @size() <= Int.max_value() - count
  claim @items() == (old self).items() + repeated(old value, count)
  claim @size() == old @size() + count

  if @tail.ends_with(value) { @tail.lengthen(count) } else { @push_other(value, count) }
}

// Adds the items of another list at the end.
pub fn RunList.append(edit self, other: RunList<T>) {
  require other.size() <= Int.max_value() - @size()
  claim @items() == (old self).items() + other.items()
  claim @size() == old @size() + other.size()

  @splice(@size(), @size(), other)
}

// Overwrites the items from `start` up to `end` with one value.
pub fn RunList.fill(edit self, start: Int, end: Int, take value: T) {
  require 0 <= start <= end <= @size()
  spec before = (old self).items()
  claim @items() == before[..start] + repeated(old value, end - start) + before[end..]
  claim @size() == old @size()

  @flush()
  @tree.splice(start, end, Middle.filled(end - start, value))
}

// Overwrites one item.
pub fn RunList.set(edit self, at: Int, take value: T) {
  require 0 <= at < @size()
  claim @items() == (old self).items().with_item_at(at, old value)
  claim @size() == old @size()

  @fill(at, at + 1, value)
}

// Removes the items from `start` up to `end`, and shifts the later ones down.
pub fn RunList.remove_range(edit self, start: Int, end: Int) {
  require 0 <= start <= end <= @size()
  spec before = (old self).items()
  claim @items() == before[..start] + before[end..]
  claim @size() == old @size() - (end - start)

  @flush()
  @tree.splice(start, end, :nothing)
  @tail.end -= end - start
}

// Removes one item and returns it.
pub fn RunList.remove(edit self, at: Int) -> ignorable T {
  require 0 <= at < @size()
  spec before = (old self).items()
  claim result == before[at] and @items() == before.without(at)
  claim @size() == old @size() - 1

  removed = copy @item(at)
  @remove_range(at, at + 1)
  removed
}

// Returns the list of what `change` makes of each item, in O(r). It's called once for each run, in
// order, and runs that come out equal are merged.
pub fn RunList.map<T, U: Owned + Equal + Copy, E>(self, change: fn(T) -> U fails E) -> RunList<U>
    fails E {
  claim if succeeds { result.size() == @size() }
  claim if succeeds {
    every i in 0..@size() { result.items()[i] == change(@items()[i]) }
  }

  RunList { tree: @whole().map(change), tail: Flat { end: @size() } }
}

// Returns the list of what `combine` makes of the two items at each position, in O(r) for the runs
// of both lists. It's called once for each stretch in which neither list changes value, in order.
pub fn RunList.zip<T, U: Owned + Equal + Copy, V: Owned + Equal + Copy, E>(
  self,
  other: RunList<U>,
  combine: fn(T, U) -> V fails E,
) -> RunList<V> fails E {
  require other.size() == @size()
  claim if succeeds { result.size() == @size() }
  claim if succeeds {
    every i in 0..@size() { result.items()[i] == combine(@items()[i], other.items()[i]) }
  }

  RunList { tree: @whole().zip(other.whole(), combine), tail: Flat { end: @size() } }
}

// Gives the run that holds an item the value of its longer neighbor, the earlier on a tie, in
// O(log r). A run that is the whole list has no neighbor, and stays as it is.
pub fn RunList.absorb_run_at(edit self, at: Int) {
  require 0 <= at < @size()
  claim @items() == absorbed((old self).items(), at)
  claim @size() == old @size()

  @flush()
  Found { start, end, .. } = @tree.run_at(at)
  proof run_is_unique(@items(), start, end, at)
  @absorb_run(start, end)
}

// Absorbs runs of fewer than `min_count` items until there are none, or only one run is left. It
// takes O(log r) for each run that it absorbs.
//
// The shortest run goes first, the earliest on a tie, so a run never gives way to a shorter one. A
// short run that grows to `min_count` before its turn is kept.
//
// So is a run whose value isn't equal to itself, such as a NaN, though it can take in others. Each
// short one of those takes O(log r) too.
pub fn RunList.absorb_short_runs(edit self, min_count: Int) {
  spec before = (old self).items()
  claim @items() == smoothed(before, min_count)
  claim @size() == old @size()
  claim @run_count() <= 1 or every at in 0..@size() { run_length(@items(), at) >= min_count }
  claim every at in 0..before.size {
    if run_length(before, at) >= min_count { @items()[at] == before[at] }
  }

  claim terminates

  @absorb_short_runs_in(0, @size(), min_count)
}

// Absorbs the runs of fewer than `min_count` items that lie wholly between `start` and `end`, in
// the same order as `absorb_short_runs`. It takes O(log r), and as much for each that it absorbs.
//
// Runs are measured whole, and a short one may go to a neighbor outside the range. One that lies
// across an end of the range is kept, however short it is, as is one whose value isn't equal to
// itself.
pub fn RunList.absorb_short_runs_in(edit self, start: Int, end: Int, min_count: Int) {
  require 0 <= start <= end <= @size()
  spec before = (old self).items()
  claim @items() == smoothed_in(before, start, end, min_count)
  claim if start == 0 and end == before.size { @items() == smoothed(before, min_count) }
  claim @size() == old @size()
  claim @run_count() <= 1
    or every at in 0..@size() { not is_short_in(@items(), at, start, end, min_count) }
  claim every at in 0..before.size {
    if at < start or at >= end or run_length(before, at) >= min_count { @items()[at] == before[at] }
  }

  claim terminates

  proof {
    smoothing_in_is_safe(before, start, end, min_count)
    whole_range_is_smoothed(before, min_count)
  }

  @flush()
  prove identical(before, @tree.items())
  proof measures_every_run(before)
  if @tree.summary().shortest >= min_count { return }
  if not @tree.sweep_if_quicker(start, end, min_count) { @absorb_in_turn(start, end, min_count) }
}
