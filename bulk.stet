// Mapping, zipping and reading out runs, a leaf at a time.
//
// Whether two results are equal is hard for the processor to predict, and so is which of two runs
// ends first. So the loops here count or pick with arithmetic, and don't branch.

part of runlist

// Collects results, whose neighbors may be equal, into a tree.
type Merger<T: Owned + Equal + Copy> {
  tree: Tree<T> = :empty,
  merged: Flat<T> = Flat {},

  // The results that haven't been merged yet.
  values: List<T> = [],
  starts: List<Int> = [],
}

// Merges the waiting results, the last of which ends at `end`. They come from at most two leaves.
simd fn Merger.merge(edit self, end: Int) {
  // These are the results that start a run. A slot is written again until one does.
  var firsts = [u16(0); 2 * narrow_runs], found = Int(not @merged.ends_with(@values[0]))
  for run in 1..@values.size {
    firsts[found] = u16(run)
    found += Int(@values[run - 1] != @values[run])
  }

  for run in firsts[..found] { @merged.values.push(@values[run]) }
  for run in firsts[..found] { @merged.starts.push(@starts[run]) }
  @merged.end = end
  @values.clear()
  @starts.clear()

  while @merged.values.size > max_tail_runs {
    @tree = Tree.concat(replace(edit @tree, :empty), @merged.take_first(max_tail_runs).into_tree())
  }
}

fn Merger.finish(take self) -> Tree<T> { Tree.concat(take @tree, (take @merged).into_tree()) }

fn Tree.map<T, U: Owned + Equal + Copy, E>(self, change: fn(T) -> U fails E) -> Tree<U> fails E {
  var results = Merger<U> {}, start = 0
  leaves = @leaves()
  for number in 0..leaves.size {
    leaf = read_in_order(leaves, number)
    for value in leaf.values { results.values.push(change(value)) }
    leaf.bounds.add_starts(0, leaf.values.size, start, edit results.starts)
    start += leaf.summary.size
    results.merge(start)
  }

  results.finish()
}

// A place in the runs of a tree.
type Cursor<T: Owned + Equal + Copy> {
  leaves: [read Leaf<T>],
  next_leaf: Int = 0,

  // The runs of the current leaf, and the number of the current one.
  values: [T] = [],
  ends: List<Int> = [],
  run: Int = 0,
}

// Moves on to the next leaf, which starts at `start`, if the current one has been used up.
fn Cursor.refill(edit self, start: Int) {
  if @run < @values.size { return }

  leaf = read_in_order(@leaves, @next_leaf)
  @ends.clear()
  leaf.bounds.add_starts(1, leaf.values.size + 1, start, edit @ends)
  (@values, @run, @next_leaf) = (leaf.values, 0, @next_leaf + 1)
}

fn Tree.zip<T, U: Owned + Equal + Copy, V: Owned + Equal + Copy, E>(
  self,
  other: Tree<U>,
  combine: fn(T, U) -> V fails E,
) -> Tree<V> fails E {
  (own_leaves, their_leaves) = (@leaves(), other.leaves())
  var own = Cursor<T> { leaves: own_leaves }, theirs = Cursor<U> { leaves: their_leaves }
  var results = Merger<V> {}, start = 0
  while start < @size() {
    own.refill(start)
    theirs.refill(start)
    var i = own.run, j = theirs.run
    while i < own.values.size and j < theirs.values.size {
      results.values.push(combine(own.values[i], theirs.values[j]))
      results.starts.push(start)
      (own_end, their_end) = (own.ends[i], theirs.ends[j])
      start = min(own_end, their_end)
      i += Int(own_end <= their_end)
      j += Int(their_end <= own_end)
    }

    (own.run, theirs.run) = (i, j)
    results.merge(start)
  }

  results.finish()
}

simd fn Tree.add_runs(self, edit runs: List<Run<T>>) {
  proved require @is_sound(), runs.is_empty()
  claim is_merged(runs) and expanded(runs) == @items() and runs.size == @summary().run_count

  leaves = @leaves()
  for number in 0..leaves.size {
    invariant are_stretches(runs, stretches_in(leaves[..number]))

    read_in_order(leaves, number).add_runs(edit runs)
  }

  proof expands_alike(runs, stretches_in(leaves))
}

inline fn Leaf.add_runs(self, edit runs: List<Run<T>>) {
  spec before = old runs
  claim before.is_prefix_of(runs) and are_stretches(runs[before.size..], @stretches())

  match @bounds {
    :narrow(slots) => for run, value in @values {
      invariant before.is_prefix_of(runs)
        and are_stretches(runs[before.size..], @stretches()[..run])

      runs.push(Run { value, count: slots[run + 1] - slots[run] })
    }
    :wide(slots) => for run, value in @values {
      invariant before.is_prefix_of(runs)
        and are_stretches(runs[before.size..], @stretches()[..run])

      runs.push(Run { value, count: slots[run + 1] - slots[run] })
    }
  }
}

// Returns a leaf, and asks for the memory of those that will be read next.
inline fn read_in_order<T: Owned + Equal + Copy>(
  leaves: [read Leaf<T>],
  number: Int,
) -> read Leaf<T> {
  proved require 0 <= number < leaves.size
  claim identical(result, leaves[number])

  if leaves.get(number + 2) is some(leaf) { leaf.prefetch() }
  leaves[number]
}
