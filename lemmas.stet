// Facts that the proofs cite. None of this is compiled.

part of runlist

proof fn expanded_in_parts<T: Owned>(runs: [Run<T>], at: Int) {
  require 0 <= at <= runs.size
  claim expanded(runs) == expanded(runs[..at]) + expanded(runs[at..])

  if at < runs.size { expanded_in_parts(runs[..runs.size - 1], at) }
}

proof fn expanded_ends<T: Owned>(runs: [Run<T>]) {
  require runs.size > 0, is_merged(runs)

  spec items = expanded(runs)
  claim items.size > 0
  claim items[0] == runs[0].value and items[items.size - 1] == runs[runs.size - 1].value

  if runs.size > 1 { expanded_ends(runs[..runs.size - 1]) }
}

// The rest of a cursor's run comes next in the items.
proof fn cursor_reads<T: Owned>(cursor: Cursor, runs: [Run<T>], position: Int) {
  require cursor.is_at(runs, position)

  spec items = expanded(runs)
  claim (cursor.run < runs.size) == (position < items.size)
  claim if cursor.run < runs.size {
    end = position + runs[cursor.run].count - cursor.used
    end <= items.size and every i in position..end { items[i] == runs[cursor.run].value }
  }

  if cursor.run < runs.size { expanded_in_parts(runs, cursor.run + 1) }
}

// Every item of a run is in that run, and in no other.
proof fn run_is_unique<T: Exact>(items: [T], start: Int, end: Int, at: Int) {
  require is_run(items, start, end), start <= at < end
  claim run_start(items, at) == start and run_end(items, at) == end
}

proof fn run_of_item<T: Exact>(items: [T], at: Int) {
  require 0 <= at < items.size
  claim is_run(items, run_start(items, at), run_end(items, at))
}

// Putting two lists together leaves the length of each run as it was, if none of them merge.
proof fn run_length_in_parts<T: Exact>(left: [T], right: [T], at: Int) {
  require stay_apart(left, right), 0 <= at < left.size + right.size

  spec seam = left.size
  claim run_length(left + right, at)
    == if at < seam { run_length(left, at) } else { run_length(right, at - seam) }

  if at < seam {
    run_of_item(left, at)
    run_is_unique(left + right, run_start(left, at), run_end(left, at), at)
  } else {
    run_of_item(right, at - seam)
    run_is_unique(
      left + right,
      seam + run_start(right, at - seam),
      seam + run_end(right, at - seam),
      at,
    )
  }
}

// The lengths that a tree stores are bounds on all of its runs.
proof fn Tree.bounds_run(self, at: Int) {
  require @is_sound(), 0 <= at < @size()
  claim @shortest() <= run_length(@items(), at) <= @longest()

  if self is :branch(node) {
    run_length_in_parts(node.left.items(), node.right.items(), at)
    if at < node.left.size() {
      node.left.bounds_run(at)
    } else {
      node.right.bounds_run(at - node.left.size())
    }
  } else {
    run_is_unique(@items(), 0, @size(), at)
  }
}

// A branch's runs are those of its children.
proof fn Branch.splits_runs(self) {
  require @left.can_precede(@right)

  spec items = @left.items() + @right.items()
  spec seam = @left.size()
  claim every at in 0..seam { run_length(items, at) == run_length(@left.items(), at) } by {
    run_length_in_parts(@left.items(), @right.items(), at)
  }

  claim every at in seam..@size {
    run_length(items, at) == run_length(@right.items(), at - seam)
  } by {
    run_length_in_parts(@left.items(), @right.items(), at)
  }

  claim every at in 0..seam {
    @left.shortest() <= run_length(@left.items(), at) <= @left.longest()
  } by {
    @left.bounds_run(at)
  }
}

proof fn count_runs_in_parts<T: Exact>(left: [T], right: [T]) {
  claim count_runs(left + right)
    == count_runs(left) + count_runs(right) - if stay_apart(left, right) { 0 } else { 1 }

  if right.size > 0 { count_runs_in_parts(left, right[..right.size - 1]) }
}

proof fn one_run<T: Exact>(items: [T]) {
  require items.size > 0
  claim (count_runs(items) == 1) == every i in 0..items.size { items[i] == items[0] }

  if items.size > 1 { one_run(items[..items.size - 1]) }
}

proof fn Tree.counts_runs(self) {
  require @is_sound()
  claim @run_count() == count_runs(@items())

  if self is :branch(node) {
    node.left.counts_runs()
    node.right.counts_runs()
    count_runs_in_parts(node.left.items(), node.right.items())
  } else if self is not :empty {
    one_run(@items())
  }
}

proof fn absorbing_removes_a_run<T: Exact>(items: [T], at: Int) {
  require 0 <= at < items.size, count_runs(items) > 1
  claim count_runs(absorbed(items, at)) < count_runs(items)

  spec start = run_start(items, at)
  spec end = run_end(items, at)
  spec filler = absorbed(items, at)[start..end]
  one_run(items)
  one_run(items[start..end])
  one_run(filler)
  prove items == items[..start] + items[start..end] + items[end..]
  prove absorbed(items, at) == items[..start] + filler + items[end..]
  count_runs_in_parts(items[..start], items[start..end])
  count_runs_in_parts(items[..start] + items[start..end], items[end..])
  count_runs_in_parts(items[..start], filler)
  count_runs_in_parts(items[..start] + filler, items[end..])
}

// Absorbing a run leaves the items of every longer run as they were, in a run that's no shorter.
proof fn absorbing_spares<T: Exact>(items: [T], at: Int, other: Int) {
  require 0 <= at < items.size, run_length(items, other) > run_length(items, at)

  spec after = absorbed(items, at)
  claim after[other] == items[other] and run_length(after, other) >= run_length(items, other)

  spec start = run_start(items, other)
  spec end = run_end(items, other)
  run_of_item(items, other)
  if start <= at < end { run_is_unique(items, start, end, at) }
  prove end <= run_start(items, at) or run_end(items, at) <= start
  prove every i in start..end { after[i] == items[other] }
}

proof fn absorbing_spares_all<T: Exact>(items: [T], at: Int) {
  require 0 <= at < items.size

  spec after = absorbed(items, at)
  claim every other in 0..items.size {
    if run_length(items, other) > run_length(items, at) {
      after[other] == items[other] and run_length(after, other) >= run_length(items, other)
    }
  } by {
    if run_length(items, other) > run_length(items, at) { absorbing_spares(items, at, other) }
  }
}

proof fn Tree.finds_shortest(self) {
  require @is_sound(), self is not :empty

  spec first = in_shortest_run(@items(), @size())
  claim @first_shortest().0 == first and run_length(@items(), first) == @shortest()

  spec (start, end) = @first_shortest()
  run_is_unique(@items(), start, end, start)
  @bounds_run(first)
}

// No tree is deeper than about 2 log2(r), which is what keeps lookups and edits quick.
pub proof fn RunList.is_shallow(self) {
  claim 1 << (@tree.height() / 2) <= max(@run_count(), 1)

  @tree.is_shallow()
}

proof fn Tree.is_shallow(self) {
  require @is_sound()
  claim 1 << (@height() / 2) <= max(@run_count(), 1)

  if self is :branch(node) {
    node.left.is_shallow()
    node.right.is_shallow()
  }
}

// There's only one way to write a list as merged runs.
proof fn runs_are_unique<T: Owned + Equal>(a: [Run<T>], b: [Run<T>]) {
  require is_merged(a), is_merged(b), expanded(a) == expanded(b)
  claim a == b

  if a.size > 0 { last_run(a) }
  if b.size > 0 { last_run(b) }
  if a.size > 0 and b.size > 0 { runs_are_unique(a[..a.size - 1], b[..b.size - 1]) }
}

proof fn last_run<T: Owned>(runs: [Run<T>]) {
  require runs.size > 0, is_merged(runs)

  spec items = expanded(runs)
  claim items.size > 0
    and run_start(items, items.size - 1) == items.size - runs[runs.size - 1].count

  if runs.size > 1 { expanded_ends(runs[..runs.size - 1]) }
  run_is_unique(items, items.size - runs[runs.size - 1].count, items.size, items.size - 1)
}
