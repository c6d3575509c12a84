// Mapping and zipping, a leaf at a time.
//
// Whether two results are equal is hard for the processor to predict, and so is which of two runs
// ends first. So the loops here count or pick with arithmetic, and don't branch.

part of runlist

// Collects results, whose neighbors may be equal, into a tree.
type Merger<T: Owned + Equal + Copy> {
  tree: Tree<T> = :empty,
  merged: Flat<T> = Flat {},

  // The results that haven't been merged yet.
  values: List<T> = [],
  starts: List<Int> = [],
}
  claim @tree.is_sound() and @merged.values.size <= max_tail_runs
  claim @merged.start() == @tree.size() and stay_apart(@tree.items(), @merged.items())
  claim @tree is :empty or not @merged.is_empty()

// Merges the waiting results, the last of which ends at `end`. They come from at most two leaves.
simd fn Merger.merge(edit self, end: Int) {
  spec edges = old @starts + [end]
  spec waiting = spread(old @values, edges)
  proved require @starts.size == @values.size, 0 < @values.size <= 2 * narrow_runs
  proved require is_rising(edges), @starts[0] == @merged.end
  claim @items() == (old self).items() + waiting and @merged.end == end
  claim @values.is_empty() and @starts.is_empty()

  // These are the results that start a run. A slot is written again until one does.
  var firsts = [u16(0); 2 * narrow_runs], found = Int(not @merged.ends_with(@values[0]))
  spec before = @merged
  spec var pushed = before.pushed(@values[0], edges[1])
  proof {
    before.has_ends()
    spread_goes_on(@values, edges, 0)
  }

  for run in 1..@values.size {
    invariant 0 <= found <= run and pushed.picks(before, @values, @starts, firsts[..found])
    invariant pushed.end == edges[run] and pushed.ends_with(@values[run - 1])
    invariant pushed.items() == before.items() + waiting[..edges[run] - edges[0]]

    proof spread_goes_on(@values, edges, run)
    spec pushed = pushed.pushed(@values[run], edges[run + 1])
    firsts[found] = u16(run)
    found += Int(@values[run - 1] != @values[run])
  }

  for done, run in firsts[..found] {
    invariant @merged.values == pushed.values[..before.values.size + done]

    @merged.values.push(@values[run])
  }

  for done, run in firsts[..found] {
    invariant @merged.starts == pushed.starts[..before.values.size + done]

    @merged.starts.push(@starts[run])
  }

  @merged.end = end
  prove identical(@merged, pushed)
  @values.clear()
  @starts.clear()

  while @merged.values.size > max_tail_runs {
    invariant @tree.is_sound() and not @merged.is_empty() and @merged.end == end
    invariant @merged.start() == @tree.size() and stay_apart(@tree.items(), @merged.items())
    invariant @tree.items() + @merged.items() == (old self).items() + waiting
    decreases @merged.values.size

    @tree = Tree.concat(replace(edit @tree, :empty), @merged.take_first(max_tail_runs).into_tree())
  }
}

fn Merger.finish(take self) -> Tree<T> {
  claim result.is_sound() and result.items() == @items()

  Tree.concat(take @tree, (take @merged).into_tree())
}

fn Tree.map<T, U: Owned + Equal + Copy, E>(self, change: fn(T) -> U fails E) -> Tree<U> fails E {
  proved require @is_sound()
  claim if succeeds {
    result.is_sound() and result.size() == @size() and every i in 0..@size() {
      change(@items()[i]) returns item and result.items()[i] == item
    }
  }

  var results = Merger<U> {}, start = 0
  leaves = @leaves()
  for number in 0..leaves.size {
    invariant results.is_up_to(start) and start == items_in(leaves[..number]).size <= @size()
    invariant every i in 0..start {
      change(@items()[i]) returns item and results.items()[i] == item
    }

    leaf = read_in_order(leaves, number)
    proof leaf_comes_next(leaves, number)
    spec before = results
    for done, value in leaf.values {
      invariant identical(results.tree, before.tree) and identical(results.merged, before.merged)
      invariant results.starts.is_empty() and results.values.size == done
      invariant every run in 0..done {
        change(leaf.values[run]) returns item and results.values[run] == item
      }

      results.values.push(change(value))
    }

    leaf.bounds.add_starts(0, leaf.values.size, start, edit results.starts)
    spec edges = results.starts + [start + leaf.summary.size]
    spec waiting = spread(results.values, edges)
    prove every run in 0..edges.size { edges[run] == start + leaf.edges()[run] }
    prove every at in start..start + leaf.summary.size {
      change(@items()[at]) returns item and waiting[at - start] == item
    } by {
      run = run_holding(leaf.edges(), at - start)
      leaf.holds_at(run, at - start)
      spread_at(results.values, edges, run, at)
      prove @items()[at] == leaf.values[run]
    }

    start += leaf.summary.size
    results.merge(start)
  }

  results.finish()
}

// A place in the runs of a tree.
type Cursor<T: Owned + Equal + Copy> {
  leaves: [read Leaf<T>],
  next_leaf: Int = 0,

  // The runs of the current leaf, and the number of the current one.
  values: [T] = [],
  ends: List<Int> = [],
  run: Int = 0,
}

// Moves on to the next leaf, which starts at `start`, if the current one has been used up.
fn Cursor.refill(edit self, start: Int) {
  proved require @is_at(@run, start), start < items_in(@leaves).size <= Int.max_value()
  claim identical(@leaves, old @leaves) and @is_at(@run, start) and @run < @values.size

  if @run < @values.size { return }

  prove @next_leaf < @leaves.size
  leaf = read_in_order(@leaves, @next_leaf)
  proof leaf_comes_next(@leaves, @next_leaf)
  @ends.clear()
  leaf.bounds.add_starts(1, leaf.values.size + 1, start, edit @ends)
  (@values, @run, @next_leaf) = (leaf.values, 0, @next_leaf + 1)
  prove every run in 0..@values.size {
    is_filled(items_in(@leaves), start + leaf.edges()[run], @ends[run], @values[run])
  } by {
    leaf.has_run(run)
  }
}

fn Tree.zip<T, U: Owned + Equal + Copy, V: Owned + Equal + Copy, E>(
  self,
  other: Tree<U>,
  combine: fn(T, U) -> V fails E,
) -> Tree<V> fails E {
  proved require @is_sound(), other.is_sound(), other.size() == @size()
  claim if succeeds {
    result.is_sound() and result.size() == @size() and every at in 0..@size() {
      combine(@items()[at], other.items()[at]) returns item and result.items()[at] == item
    }
  }

  (own_leaves, their_leaves) = (@leaves(), other.leaves())
  var own = Cursor<T> { leaves: own_leaves }, theirs = Cursor<U> { leaves: their_leaves }
  var results = Merger<V> {}, start = 0
  while start < @size() {
    invariant identical(own.leaves, own_leaves) and identical(theirs.leaves, their_leaves)
    invariant own.is_at(own.run, start) and theirs.is_at(theirs.run, start)
    invariant results.is_up_to(start) and start <= @size()
    invariant every at in 0..start {
      results.items()[at] == combine(@items()[at], other.items()[at])
    }

    decreases @size() - start

    own.refill(start)
    theirs.refill(start)
    spec before = results
    spec first = start
    var i = own.run, j = theirs.run
    while i < own.values.size and j < theirs.values.size {
      spec waiting = spread(results.values, results.starts + [start])

      invariant own.is_at(i, start) and theirs.is_at(j, start) and start <= @size()
      invariant identical(results.tree, before.tree) and identical(results.merged, before.merged)
      invariant results.starts.size == results.values.size <= i + j
      invariant results.values.size > 0 or (i == own.run and j == theirs.run)
      invariant is_rising(results.starts + [start]) and (results.starts + [start])[0] == first
      invariant every at in first..start {
        waiting[at - first] == combine(@items()[at], other.items()[at])
      }

      decreases @size() - start

      spec earlier = results
      spec from = start
      results.values.push(combine(own.values[i], theirs.values[j]))
      results.starts.push(start)
      (own_end, their_end) = (own.ends[i], theirs.ends[j])
      start = min(own_end, their_end)
      proof {
        own.moves_on(i, from, start)
        theirs.moves_on(j, from, start)
        spread_grows(
          earlier.values,
          earlier.starts + [from],
          results.values,
          results.starts + [start],
        )
      }

      i += Int(own_end <= their_end)
      j += Int(their_end <= own_end)
    }

    (own.run, theirs.run) = (i, j)
    results.merge(start)
  }

  results.finish()
}
