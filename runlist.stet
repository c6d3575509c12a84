// A list that's stored as runs of equal values, for data that repeats one value for thousands of
// positions at a time, such as a shift roster, a status history or the formats of a sheet's rows.
//
// Positions count from 0, and a range includes its start but not its end. In the costs below, r is
// the number of runs.

pub module

part tree, edits

// A number of items.
pub type Count = Int where it >= 0

// A value, and the number of times that it repeats.
pub data Run<T: Owned> { value: T, count: Count }

// Copying a RunList takes constant time, and editing the copy leaves the original as it was.
pub type RunList<T: Owned + Equal + Copy> { tree: Tree<T> }

pub fn RunList.new() -> RunList<T> { RunList { tree: :empty } }

// Makes a list that holds one value `count` times.
pub fn RunList.filled(count: Count, take value: T) -> RunList<T> {
  RunList { tree: Tree.filled(count, value) }
}

// Makes a list of these items.
pub fn RunList.of(items: [T]) -> RunList<T> {
  var merged = List<Run<T>>()
  for value in items { push_merged(edit merged, value, 1) }
  RunList { tree: Tree.of(merged) }
}

// Makes a list from runs, in O(r). Empty runs are dropped, and equal neighbors are merged.
pub fn RunList.of_runs(runs: [Run<T>]) -> RunList<T> {
  var merged = List<Run<T>>()
  for run in runs { push_merged(edit merged, run.value, run.count) }
  RunList { tree: Tree.of(merged) }
}

// The number of items.
pub fn RunList.size(self) -> Count { @tree.size() }

pub fn RunList.is_empty(self) -> Bool { @size() == 0 }

pub fn RunList.run_count(self) -> Count { @tree.run_count() }

// Returns the item at an index, or none if that's outside the list, in O(log r).
pub fn RunList.get(self, index: Int) -> read T? {
  if 0 <= index < @size() { @tree.item(index) } else { none }
}

// Returns the runs in order, in O(r).
pub fn RunList.runs(self) -> List<Run<T>> {
  var runs = List<Run<T>>()
  @tree.collect_runs(edit runs)
  runs
}

// Expands the runs into a plain list, which takes time and memory for every item.
pub fn RunList.to_list(self) -> List<T> {
  var items = List<T>()
  for run in @runs() { items.grow_by(run.count, run.value) }
  items
}

// Returns the items from `start` up to `end` as a list of their own, in O(log r).
pub fn RunList.slice(self, start: Int, end: Int) -> RunList<T> {
  require 0 <= start <= end <= @size()

  RunList { tree: @tree.before(end).after(start) }
}
