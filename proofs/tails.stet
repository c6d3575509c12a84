// Facts about a whole list, which is its tree and then its tail.

part of runlist

// The tree's runs and the tail's are those of the list.
proof fn RunList.has_runs_of_both(self) {
  claim every at in 0..@tree.size() {
    run_length(@items(), at) == run_length(@tree.items(), at) <= @tree.summary().longest
  }

  claim is_part(@items(), 0, @tree.items()) and is_part(@items(), @tail.start(), @tail.items())

  measures_every_run(@tree.items())
}

proof fn RunList.has_tail_run(self, run: Int) {
  require 0 <= run < @tail.values.size

  spec start = @tail.edges()[run]
  spec end = @tail.edges()[run + 1]
  claim is_run(@items(), start, end) and @items()[start] == @tail.values[run]
  claim every at in start..end { run_length(@items(), at) == end - start }
}

proof fn RunList.has_leaf_run(self, place: Placed<T>, run: Int) {
  require is_part(@tree.items(), place.start, place.leaf.items()), 0 <= run < place.leaf.values.size

  spec start = place.start + place.leaf.edges()[run]
  spec end = place.start + place.leaf.edges()[run + 1]
  claim is_run(@items(), start, end) and @items()[start] == place.leaf.values[run]

  place.leaf.has_run(run)
}

// No tree is deeper than log2(r), which is what keeps lookups and edits quick.
pub proof fn RunList.is_shallow(self) {
  claim 1 << @tree.height() <= max(@run_count(), 1)

  @tree.is_shallow()
}
