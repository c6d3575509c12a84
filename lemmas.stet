// Facts that the proofs cite. None of this is compiled.

part of runlist

// Putting two lists together loses one run if their ends merge.
proof fn count_runs_in_parts<T: Exact>(left: [T], right: [T]) {
  claim count_runs(left + right)
    == count_runs(left) + count_runs(right) - if stay_apart(left, right) { 0 } else { 1 }

  if right.size > 0 { count_runs_in_parts(left, right[..right.size - 1]) }
}

proof fn one_run<T: Exact>(items: [T]) {
  require items.size > 0
  claim (count_runs(items) == 1) == every i in 0..items.size { items[i] == items[0] }

  if items.size > 1 { one_run(items[..items.size - 1]) }
}

// This is why absorbing comes to an end.
proof fn absorbing_removes_a_run<T: Exact>(items: [T], at: Int) {
  require 0 <= at < items.size, count_runs(items) > 1
  claim count_runs(absorbed(items, at)) < count_runs(items)

  spec start = run_start(items, at)
  spec end = run_end(items, at)
  spec filler = absorbed(items, at)[start..end]
  one_run(filler)
  count_runs_in_parts(items[..start], items[start..end])
  count_runs_in_parts(items[..start] + items[start..end], items[end..])
  count_runs_in_parts(items[..start], filler)
  count_runs_in_parts(items[..start] + filler, items[end..])
}

// No tree is deeper than about 2 log2(r), which is what keeps lookups and edits quick.
pub proof fn RunList.is_shallow(self) { claim 1 << (@tree.height() / 2) <= max(@run_count(), 1) }
