// The terms that the claims are written in. None of this is compiled.

part of runlist

// The plain list that a RunList stands for.
pub spec fn RunList.items(self) -> [T] { @tree.items() + @tail.items() }

pub spec fn repeated<T: Exact>(value: T, count: Int) -> [T] {
  claim result.size == max(count, 0)
  claim every i in 0..count { identical(result[i], value) }

  range_list(0, count).map(_ => value)
}

// The items that some runs expand to.
pub spec fn expanded<T: Owned>(runs: [Run<T>]) -> [T] {
  last = runs.last() else return []
  expanded(runs[..runs.size - 1]) + repeated(last.value, last.count)
}

// No run is empty, and neighboring runs never hold equal values.
pub spec fn is_merged<T: Owned>(runs: [Run<T>]) -> Bool {
  (every run in runs { run.count > 0 })
    and every i in 1..runs.size { runs[i - 1].value != runs[i].value }
}

// Whether one list can follow another without two of their runs merging.
spec fn stay_apart<T: Exact>(left: [T], right: [T]) -> Bool {
  left.size == 0 or right.size == 0 or left[left.size - 1] != right[0]
}

// Whether the items from `start` up to `end` are one whole run: they're all equal, and differ from
// the item on each side.
pub spec fn is_run<T: Exact>(items: [T], start: Int, end: Int) -> Bool {
  0 <= start < end <= items.size
    and (every i in start..end { items[i] == items[start] })
    and (start == 0 or items[start - 1] != items[start])
    and (end == items.size or items[end] != items[start])
}

// Where the run that holds an item starts.
pub spec fn run_start<T: Exact>(items: [T], at: Int) -> Int {
  require 0 <= at < items.size
  claim 0 <= result <= at and every i in result..at { items[i] == items[at] }
  claim result == 0 or items[result - 1] != items[at]

  if at > 0 and items[at - 1] == items[at] { run_start(items, at - 1) } else { at }
}

// Where the run that holds an item ends.
pub spec fn run_end<T: Exact>(items: [T], at: Int) -> Int {
  require 0 <= at < items.size
  decreases items.size - at
  claim at < result <= items.size and every i in at..result { items[i] == items[at] }
  claim result == items.size or items[result] != items[at]

  if at + 1 < items.size and items[at + 1] == items[at] { run_end(items, at + 1) } else { at + 1 }
}

// The length of the run that holds an item, or 0 outside the list.
pub spec fn run_length<T: Exact>(items: [T], at: Int) -> Int {
  if 0 <= at < items.size { run_end(items, at) - run_start(items, at) } else { 0 }
}

// The number of runs in a plain list.
pub spec fn count_runs<T: Exact>(items: [T]) -> Int {
  claim 0 <= result <= items.size and (result == 0) == items.is_empty()

  last = items.last() else return 0
  earlier = items[..items.size - 1]
  count_runs(earlier) + if stay_apart(earlier, [last]) { 1 } else { 0 }
}

// A plain list, after the run that holds an item takes the value of its longer neighbor, or of the
// earlier one on a tie.
pub spec fn absorbed<T: Exact>(items: [T], at: Int) -> [T] {
  require 0 <= at < items.size
  claim result.size == items.size

  start = run_start(items, at)
  end = run_end(items, at)
  if start == 0 and end == items.size { return items }

  neighbor = if run_length(items, start - 1) >= run_length(items, end) { start - 1 } else { end }
  items[..start] + repeated(items[neighbor], end - start) + items[end..]
}

// A plain list, after its shortest run, the earliest on a tie, has been absorbed again and again,
// until none is shorter than `min_count` or only one is left.
pub spec fn smoothed<T: Exact>(items: [T], min_count: Int) -> [T] {
  decreases count_runs(items)

  if count_runs(items) <= 1 { return items }
  first = in_shortest_run(items, items.size)
  if run_length(items, first) >= min_count { return items }

  proof absorbing_removes_a_run(items, first)
  smoothed(absorbed(items, first), min_count)
}

// Of the items before `end`, the first one whose run is as short as any.
pub spec fn in_shortest_run<T: Exact>(items: [T], end: Int) -> Int {
  require end > 0
  claim 0 <= result < end
  claim every at in 0..end { run_length(items, at) >= run_length(items, result) }
  claim every at in 0..result { run_length(items, at) > run_length(items, result) }

  if end == 1 { return 0 }
  best = in_shortest_run(items, end - 1)
  if run_length(items, end - 1) < run_length(items, best) { end - 1 } else { best }
}

// Whether the run that holds an item is short, and lies wholly between `start` and `end`.
pub spec fn is_short_in<T: Exact>(
  items: [T],
  at: Int,
  start: Int,
  end: Int,
  min_count: Int,
) -> Bool {
  0 <= at < items.size
    and start <= run_start(items, at)
    and run_end(items, at) <= end
    and run_length(items, at) < min_count
}

// A plain list, after the shortest of those runs, the earliest on a tie, has been absorbed again
// and again, until there are none or the list has only one run.
pub spec fn smoothed_in<T: Exact>(items: [T], start: Int, end: Int, min_count: Int) -> [T] {
  decreases count_runs(items)

  if count_runs(items) <= 1 { return items }
  first = in_shortest_short_run(items, start, end, min_count, items.size) else return items

  proof absorbing_removes_a_run(items, first)
  smoothed_in(absorbed(items, first), start, end, min_count)
}

// Of the items before `limit` that are in such runs, the first one whose run is as short as any.
pub spec fn in_shortest_short_run<T: Exact>(
  items: [T],
  start: Int,
  end: Int,
  min_count: Int,
  limit: Int,
) -> Int? {
  claim if result is some(first) {
    first < limit and is_short_in(items, first, start, end, min_count)
  }

  claim every at in 0..limit {
    if is_short_in(items, at, start, end, min_count) {
      result is some(first) and run_length(items, first) + Int(at < first) <= run_length(items, at)
    }
  }

  if limit <= 0 { return none }
  at = limit - 1
  best = in_shortest_short_run(items, start, end, min_count, at)
  if not is_short_in(items, at, start, end, min_count) { return best }
  if best is some(first) and run_length(items, first) <= run_length(items, at) { best } else { at }
}

// Whether each item passes a test. One that the test fails on doesn't.
pub spec fn verdicts<T: Exact, E>(items: [T], test: fn(T) -> Bool fails E) -> [Bool] {
  opaque

  claim result.size == items.size
  claim every i in 0..items.size { result[i] == (test(items[i]) returns true) }

  items.map(item => test(item) returns true)
}

// Whether this is a match of at least `min_length` items, in the range from `start` up to `end`: it
// isn't empty, all its items pass, and on each side is an item that doesn't, or the range's end.
pub spec fn Match.is_match(self, passes: [Bool], start: Int, end: Int, min_length: Int) -> Bool {
  0 <= start <= @start < @end <= end <= passes.size
    and @end - @start >= min_length
    and (every i in @start..@end { passes[i] })
    and (@start == start or not passes[@start - 1])
    and (@end == end or not passes[@end])
}

// Each match ends before the later ones start.
pub spec fn are_in_order(matches: [Match]) -> Bool {
  every j in 0..matches.size {
    every i in 0..j { matches[i].end < matches[j].start }
  }
}

// Whether this is longer than another match, or as long and no later.
pub spec fn Match.wins_over(self, other: Match) -> Bool {
  (own, theirs) = (@end - @start, other.end - other.start)
  own > theirs or (own == theirs and @start <= other.start)
}

// Each value that some items hold, in order of first appearance.
pub spec fn different_values<T: Exact>(items: [T]) -> [T] {
  claim every item in items { result.has(item) }
  claim every value in result { items.has(value) }
  claim every j in 0..result.size {
    every i in 0..j { result[i] != result[j] }
  }

  last = items.last() else return []
  earlier = different_values(items[..items.size - 1])
  if earlier.has(last) { earlier } else { earlier + [last] }
}
