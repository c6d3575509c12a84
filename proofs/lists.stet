// Facts about plain lists and their runs. Nothing in this folder is compiled.

part of runlist

// Putting two lists together loses one run if their ends merge.
proof fn count_runs_in_parts<T: Exact>(left: [T], right: [T]) {
  claim count_runs(left + right)
    == count_runs(left) + count_runs(right) - if stay_apart(left, right) { 0 } else { 1 }

  if right.size > 0 { count_runs_in_parts(left, right[..right.size - 1]) }
}

proof fn one_run<T: Exact>(items: [T]) {
  require items.size > 0
  claim (count_runs(items) == 1) == every i in 0..items.size { items[i] == items[0] }

  if items.size > 1 { one_run(items[..items.size - 1]) }
}

// This is why absorbing comes to an end.
proof fn absorbing_removes_a_run<T: Exact>(items: [T], at: Int) {
  require 0 <= at < items.size, count_runs(items) > 1
  claim count_runs(absorbed(items, at)) < count_runs(items)

  spec start = run_start(items, at)
  spec end = run_end(items, at)
  spec filler = absorbed(items, at)[start..end]
  one_run(filler)
  count_runs_in_parts(items[..start], items[start..end])
  count_runs_in_parts(items[..start] + items[start..end], items[end..])
  count_runs_in_parts(items[..start], filler)
  count_runs_in_parts(items[..start] + filler, items[end..])
}

// Every item of a run is in that run, and in no other.
proof fn run_is_unique<T: Exact>(items: [T], start: Int, end: Int, at: Int) {
  require is_run(items, start, end), start <= at < end
  claim run_start(items, at) == start and run_end(items, at) == end
}

// A part of a list that begins and ends between runs has the same runs as the list has there.
proof fn part_keeps_runs<T: Exact>(items: [T], start: Int, end: Int) {
  require 0 <= start <= end <= items.size, is_seam(items, start), is_seam(items, end)
  claim every at in start..end {
    run_length(items, at) == run_length(items[start..end], at - start)
  }
}

// Whether a position lies between two runs, or at an end of the list.
spec fn is_seam<T: Exact>(items: [T], at: Int) -> Bool {
  at <= 0 or at >= items.size or items[at - 1] != items[at]
}

// The length of the shortest run that has an item before `end`.
spec fn shortest_before<T: Exact>(items: [T], end: Int) -> Int {
  claim 0 <= result <= Int.max_value()

  if end <= 0 { return Int.max_value() }
  min(shortest_before(items, end - 1), run_length(items, end - 1))
}

spec fn longest_before<T: Exact>(items: [T], end: Int) -> Int {
  claim result >= 0

  if end <= 0 {
    0
  } else {
    max(longest_before(items, end - 1), run_length(items, end - 1))
  }
}

// A Summary whose numbers have no limit.
spec data Totals { size: Int, run_count: Int, shortest: Int, longest: Int }

spec fn Summary.totals(self) -> Totals {
  Totals { size: @size, run_count: @run_count, shortest: @shortest, longest: @longest }
}

spec fn Totals.plus(self, other: Totals) -> Totals {
  Totals {
    size: @size + other.size,
    run_count: @run_count + other.run_count,
    shortest: min(@shortest, other.shortest),
    longest: max(@longest, other.longest),
  }
}

// What the summary of a node with these items has to say.
spec fn measured<T: Exact>(items: [T]) -> Totals {
  opaque

  claim result.size == items.size and result.run_count == count_runs(items)
  claim 0 <= result.shortest <= Int.max_value() and result.longest >= 0
  claim if items.size == 0 { result.shortest == Int.max_value() and result.longest == 0 }

  Totals {
    size: items.size,
    run_count: count_runs(items),
    shortest: shortest_before(items, items.size),
    longest: longest_before(items, items.size),
  }
}

proof fn measures_every_run<T: Exact>(items: [T]) {
  claim every at in 0..items.size {
    measured(items).shortest <= run_length(items, at) <= measured(items).longest
  }

  extremes_before(items, items.size)
}

proof fn extremes_before<T: Exact>(items: [T], end: Int) {
  claim every at in 0..end {
    shortest_before(items, end) <= run_length(items, at) <= longest_before(items, end)
  }

  if end > 0 { extremes_before(items, end - 1) }
}

proof fn measured_in_parts<T: Exact>(left: [T], right: [T]) {
  require stay_apart(left, right)
  claim measured(left + right) == measured(left).plus(measured(right))

  both = left + right
  count_runs_in_parts(left, right)
  part_keeps_runs(both, 0, left.size)
  prove both[..left.size] == left and both[left.size..] == right
  extremes_go_on(both, left.size, right, right.size)
}

proof fn extremes_go_on<T: Exact>(items: [T], start: Int, part: [T], end: Int) {
  require start >= 0, end >= 0
  require every at in start..start + end { run_length(items, at) == run_length(part, at - start) }
  claim shortest_before(items, start + end)
    == min(shortest_before(items, start), shortest_before(part, end))
  claim longest_before(items, start + end)
    == max(longest_before(items, start), longest_before(part, end))

  if end > 0 { extremes_go_on(items, start, part, end - 1) }
}

proof fn measured_run<T: Exact>(items: [T]) {
  require 0 < items.size <= Int.max_value(), every i in 0..items.size { items[i] == items[0] }
  claim measured(items)
    == Totals { size: items.size, run_count: 1, shortest: items.size, longest: items.size }

  one_run(items)
  prove every at in 0..items.size { run_length(items, at) == items.size }
}

proof fn expanded_in_parts<T: Owned>(runs: [Run<T>], at: Int) {
  require 0 <= at <= runs.size
  claim expanded(runs) == expanded(runs[..at]) + expanded(runs[at..])

  if at < runs.size { expanded_in_parts(runs[..runs.size - 1], at) }
}

proof fn last_run_is_whole<T: Owned>(runs: [Run<T>]) {
  require runs.size > 0, is_merged(runs)

  spec items = expanded(runs)
  spec last = runs[runs.size - 1]
  claim is_run(items, items.size - last.count, items.size) and items[items.size - 1] == last.value
}

// A list can only be cut into merged runs in one way.
proof fn runs_are_unique<T: Owned>(runs: [Run<T>], others: [Run<T>]) {
  require is_merged(runs), is_merged(others), expanded(runs) == expanded(others)
  claim runs == others

  if runs.size > 0 and others.size > 0 {
    last_run_is_whole(runs)
    runs_are_unique(runs[..runs.size - 1], others[..others.size - 1])
  }
}
