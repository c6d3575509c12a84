// A plain list as a list of runs.

part of runlist

// A Run whose count has no limit.
spec data Stretch<T: Owned> { value: T, count: Int }

spec fn unrolled<T: Owned>(runs: [Stretch<T>]) -> [T] {
  last = runs.last() else return []
  unrolled(runs[..runs.size - 1]) + repeated(last.value, last.count)
}

spec fn none_is_empty<T: Owned>(runs: [Stretch<T>]) -> Bool {
  every run in runs { run.count > 0 }
}

spec fn are_merged<T: Owned>(runs: [Stretch<T>]) -> Bool {
  none_is_empty(runs) and every i in 1..runs.size { runs[i - 1].value != runs[i].value }
}

spec fn are_runs_of<T: Owned>(runs: [Stretch<T>], items: [T]) -> Bool {
  are_merged(runs) and unrolled(runs) == items
}

proof fn unrolled_in_parts<T: Owned>(earlier: [Stretch<T>], later: [Stretch<T>]) {
  claim unrolled(earlier + later) == unrolled(earlier) + unrolled(later)

  if later.size > 0 { unrolled_in_parts(earlier, later[..later.size - 1]) }
}

// Runs are merged exactly when their items couldn't be held in fewer.
proof fn fewest_are_merged<T: Owned>(runs: [Stretch<T>]) {
  require none_is_empty(runs)
  claim count_runs(unrolled(runs)) <= runs.size
  claim are_merged(runs) == (count_runs(unrolled(runs)) == runs.size)

  if runs.last() is some(last) {
    earlier = runs[..runs.size - 1]
    fewest_are_merged(earlier)
    one_run(repeated(last.value, last.count))
    count_runs_in_parts(unrolled(earlier), repeated(last.value, last.count))
  }
}

// Whether these are the same runs.
spec fn are_stretches<T: Owned>(runs: [Run<T>], stretches: [Stretch<T>]) -> Bool {
  runs.size == stretches.size and every i in 0..runs.size {
    runs[i].value == stretches[i].value and runs[i].count == stretches[i].count
  }
}

proof fn expands_alike<T: Owned>(runs: [Run<T>], stretches: [Stretch<T>]) {
  require are_stretches(runs, stretches)
  claim expanded(runs) == unrolled(stretches)

  if runs.size > 0 {
    expands_alike(runs[..runs.size - 1], stretches[..runs.size - 1])
  }
}
