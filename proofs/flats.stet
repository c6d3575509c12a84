// What a Flat holds, and how that changes as runs are added or split off.

part of runlist

spec fn Flat.edges(self) -> [Int] { @starts + [@end] }

spec fn Flat.items(self) -> [T] {
  claim result.size == @end - @start() and (result.size == 0) == @is_empty()

  spread(@values, @edges())
}

proof fn Flat.has_ends(self) {
  claim @is_empty() or @items()[@items().size - 1] == @values[@values.size - 1]
}

proof fn Flat.lengthens_to(self, after: Flat<T>) {
  require not @is_empty(), after.values == @values, after.starts == @starts, after.end >= @end
  claim after.items() == @items() + repeated(@items()[@items().size - 1], after.end - @end)
}

// A Flat that ends with a leaf's item at `start`, which is in the run `first`, goes on with the
// leaf's items up to `end` if it's given the runs up to `last`.
proof fn Flat.goes_on_with(
  self,
  leaf: Leaf<T>,
  start: Int,
  end: Int,
  first: Int,
  last: Int,
  values: [T],
  edges: [Int],
) {
  spec shift = @end - 1 - start

  require 0 <= first <= last < leaf.values.size, start < end
  require leaf.edges()[first] <= start < leaf.edges()[first + 1],
    leaf.edges()[last] < end <= leaf.edges()[last + 1]
  require not @is_empty(), @values[@values.size - 1] == leaf.values[first]
  require values == @values + leaf.values[first + 1..last + 1]
  require edges
    == @starts + leaf.bounds.slots()[first + 1..last + 1].map(edge => edge + shift) + [end + shift]

  claim are_runs(values, edges) and spread(values, edges) == @items() + leaf.items()[start + 1..end]

  items = spread(values, edges)
  own = @values.size - 1
  prove every run in own + 1..values.size {
    edges[run] == leaf.edges()[run - own + first] + shift
      and values[run] == leaf.values[run - own + first]
  }

  prove every run in 1..edges.size { edges[run - 1] < edges[run] }
  prove every at in 0..@items().size { items[at] == @items()[at] } by {
    run = run_holding(@edges(), @start() + at)
    spread_at(values, edges, run, @start() + at)
  }

  prove every at in start + 1..end { items[at + shift - @start()] == leaf.items()[at] } by {
    run = run_holding(leaf.edges(), at)
    leaf.holds_at(run, at)
    prove first <= run <= last
    spread_at(values, edges, run - first + own, at + shift)
  }
}

spec fn Flat.splits_into(self, earlier: Flat<T>, later: Flat<T>) -> Bool {
  @items() == earlier.items() + later.items()
    and stay_apart(earlier.items(), later.items())
    and @values.size == earlier.values.size + later.values.size
    and earlier.start() == @start()
    and later.end == @end
}

// Only the distances between the edges matter.
proof fn spread_moves<T: Exact>(values: [T], edges: [Int], moved: [Int]) {
  require are_runs(values, edges), moved.size == edges.size
  require every run in 0..edges.size { moved[run] - moved[0] == edges[run] - edges[0] }
  claim spread(values, moved) == spread(values, edges)
}

// These leaves are fit for a branch, and hold these items.
spec fn are_leaves_of<T: Owned + Equal + Copy>(leaves: [Tree<T>], items: [T]) -> Bool {
  fit_under(leaves, 1) and stand_apart(leaves) and items_of(leaves) == items
}

spec fn are_leaves_before<T: Owned + Equal + Copy>(leaves: [Tree<T>], next: Flat<T>) -> Bool {
  fit_under(leaves, 1) and stand_apart(leaves) and stay_apart(items_of(leaves), next.items())
}
