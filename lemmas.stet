// Facts that the proofs cite. None of this is compiled.

part of runlist

proof fn expanded_in_parts<T: Owned>(runs: [Run<T>], at: Int) {
  require 0 <= at <= runs.size
  claim expanded(runs) == expanded(runs[..at]) + expanded(runs[at..])

  if at < runs.size { expanded_in_parts(runs[..runs.size - 1], at) }
}

// The first and last items come from the first and last runs.
proof fn expanded_ends<T: Owned>(runs: [Run<T>]) {
  require runs.size > 0, is_merged(runs)

  spec items = expanded(runs)
  claim items.size > 0
  claim items[0] == runs[0].value and items[items.size - 1] == runs[runs.size - 1].value

  if runs.size > 1 { expanded_ends(runs[..runs.size - 1]) }
}

// The rest of a cursor's run comes next in the items.
proof fn cursor_reads<T: Owned>(cursor: Cursor, runs: [Run<T>], position: Int) {
  require cursor.is_at(runs, position)

  spec items = expanded(runs)
  claim (cursor.run < runs.size) == (position < items.size)
  claim if cursor.run < runs.size {
    end = position + runs[cursor.run].count - cursor.used
    end <= items.size and every i in position..end { items[i] == runs[cursor.run].value }
  }
}

// Every item of a run is in that run, and in no other.
proof fn run_is_unique<T: Exact>(items: [T], start: Int, end: Int, at: Int) {
  require is_run(items, start, end), start <= at < end
  claim run_start(items, at) == start and run_end(items, at) == end
}

// The lengths that a tree stores are bounds on all of its runs.
proof fn Tree.bounds_run(self, at: Int) {
  require @is_sound(), 0 <= at < @size()
  claim @shortest() <= run_length(@items(), at) <= @longest()

  if self is :branch(node) {
    if at < node.left.size() {
      node.left.bounds_run(at)
    } else {
      node.right.bounds_run(at - node.left.size())
    }
  }
}

// A branch's runs are those of its children.
proof fn Branch.splits_runs(self) {
  require @left.can_precede(@right)

  spec items = @left.items() + @right.items()
  spec seam = @left.size()
  claim every at in 0..seam { run_length(items, at) == run_length(@left.items(), at) }

  claim every at in seam..@size {
    run_length(items, at) == run_length(@right.items(), at - seam)
  }

  claim every at in 0..seam {
    @left.shortest() <= run_length(@left.items(), at) <= @left.longest()
  } by {
    @left.bounds_run(at)
  }
}

// Putting two lists together loses one run if their ends merge.
proof fn count_runs_in_parts<T: Exact>(left: [T], right: [T]) {
  claim count_runs(left + right)
    == count_runs(left) + count_runs(right) - if stay_apart(left, right) { 0 } else { 1 }

  if right.size > 0 { count_runs_in_parts(left, right[..right.size - 1]) }
}

proof fn one_run<T: Exact>(items: [T]) {
  require items.size > 0
  claim (count_runs(items) == 1) == every i in 0..items.size { items[i] == items[0] }

  if items.size > 1 { one_run(items[..items.size - 1]) }
}

proof fn Tree.counts_runs(self) {
  require @is_sound()
  claim @run_count() == count_runs(@items())

  if self is :branch(node) {
    node.left.counts_runs()
    node.right.counts_runs()
    count_runs_in_parts(node.left.items(), node.right.items())
  } else if self is not :empty {
    one_run(@items())
  }
}

// This is why absorbing comes to an end.
proof fn absorbing_removes_a_run<T: Exact>(items: [T], at: Int) {
  require 0 <= at < items.size, count_runs(items) > 1
  claim count_runs(absorbed(items, at)) < count_runs(items)

  spec start = run_start(items, at)
  spec end = run_end(items, at)
  spec filler = absorbed(items, at)[start..end]
  one_run(filler)
  count_runs_in_parts(items[..start], items[start..end])
  count_runs_in_parts(items[..start] + items[start..end], items[end..])
  count_runs_in_parts(items[..start], filler)
  count_runs_in_parts(items[..start] + filler, items[end..])
}

// The items of a longer run stay as they were, in a run that's no shorter.
proof fn absorbing_spares_longer_runs<T: Exact>(items: [T], at: Int) {
  require 0 <= at < items.size

  spec after = absorbed(items, at)
  claim every other in 0..items.size {
    if run_length(items, other) > run_length(items, at) {
      after[other] == items[other] and run_length(after, other) >= run_length(items, other)
    }
  }
}

// The tree picks the same run to absorb as `smoothed` does.
proof fn Tree.finds_shortest(self) {
  require @is_sound(), self is not :empty

  spec first = in_shortest_run(@items(), @size())
  claim @first_shortest().0 == first and run_length(@items(), first) == @shortest()

  spec (start, end) = @first_shortest()
  run_is_unique(@items(), start, end, start)
  @bounds_run(first)
}

// No tree is deeper than about 2 log2(r), which is what keeps lookups and edits quick.
pub proof fn RunList.is_shallow(self) {
  claim 1 << (@tree.height() / 2) <= max(@run_count(), 1)

  @tree.is_shallow()
}

proof fn Tree.is_shallow(self) {
  require @is_sound()
  claim 1 << (@height() / 2) <= max(@run_count(), 1)

  if self is :branch(node) {
    node.left.is_shallow()
    node.right.is_shallow()
  }
}

// There's only one way to write a list as merged runs.
proof fn runs_are_unique<T: Owned + Equal>(a: [Run<T>], b: [Run<T>]) {
  require is_merged(a), is_merged(b), expanded(a) == expanded(b)
  claim a == b

  if a.size > 0 { last_run(a) }
  if a.size > 0 and b.size > 0 { runs_are_unique(a[..a.size - 1], b[..b.size - 1]) }
}

// The last of some merged runs is the whole last run of their items.
proof fn last_run<T: Owned>(runs: [Run<T>]) {
  require runs.size > 0, is_merged(runs)

  spec items = expanded(runs)
  claim items.size > 0
    and run_start(items, items.size - 1) == items.size - runs[runs.size - 1].count
}
