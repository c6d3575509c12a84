// Runs that are given by their values and their edges, as those of a leaf or a Flat are. The edges
// are where each run starts, and then where the last one ends.

part of runlist

spec fn is_rising(edges: [Int]) -> Bool {
  every j in 0..edges.size {
    every i in 0..j { edges[i] < edges[j] }
  }
}

spec fn neighbors_differ<T: Exact>(values: [T]) -> Bool {
  every i in 1..values.size { values[i - 1] != values[i] }
}

// The number of the run that holds a position.
spec fn run_holding(edges: [Int], position: Int) -> Int {
  require edges.size > 0, edges[0] <= position < edges[edges.size - 1]
  claim 0 <= result < edges.size - 1 and edges[result] <= position < edges[result + 1]

  last = edges.size - 2
  if edges[last] <= position { last } else { run_holding(edges[..last + 1], position) }
}

// The items that these runs expand to.
spec fn spread<T: Exact>(values: [T], edges: [Int]) -> [T] {
  opaque

  require edges.size == values.size + 1
  claim result.size == max(edges[values.size] - edges[0], 0)

  range_list(edges[0], edges[values.size]).map(position => values[run_holding(edges, position)])
}

proof fn spread_at<T: Exact>(values: [T], edges: [Int], run: Int, position: Int) {
  require edges.size == values.size + 1, is_rising(edges)
  require 0 <= run < values.size, edges[run] <= position < edges[run + 1]
  claim edges[0] <= position < edges[values.size]
  claim spread(values, edges)[position - edges[0]] == values[run]
}

// Runs of these values can have these edges, and none of them would merge.
spec fn are_runs<T: Exact>(values: [T], edges: [Int]) -> Bool {
  edges.size == values.size + 1 and is_rising(edges) and neighbors_differ(values)
}

proof fn spread_in_parts<T: Exact>(values: [T], edges: [Int], run: Int) {
  require are_runs(values, edges), 0 <= run <= values.size

  spec earlier = spread(values[..run], edges[..run + 1])
  spec later = spread(values[run..], edges[run..])
  claim spread(values, edges) == earlier + later and stay_apart(earlier, later)
}

// Each stored run is a whole run of the items.
proof fn spread_has_run<T: Exact>(values: [T], edges: [Int], run: Int) {
  require are_runs(values, edges), 0 <= run < values.size

  spec items = spread(values, edges)
  spec start = edges[run] - edges[0]
  spec end = edges[run + 1] - edges[0]
  claim is_run(items, start, end) and items[start] == values[run]
}

proof fn spread_is_measured<T: Exact>(values: [T], edges: [Int]) {
  require are_runs(values, edges), edges[values.size] - edges[0] <= Int.max_value()

  spec totals = measured(spread(values, edges))
  claim totals.run_count == values.size
  claim if values.size > 0 { are_extremes(edges, totals.shortest, totals.longest) }

  if values.size > 0 {
    last = values.size - 1
    spread_is_measured(values[..last], edges[..last + 1])
    spread_in_parts(values, edges, last)
    measured_run(spread(values[last..], edges[last..]))
    measured_in_parts(
      spread(values[..last], edges[..last + 1]),
      spread(values[last..], edges[last..]),
    )
  }
}

// The lengths of the shortest run and the longest. An edge may be repeated, which makes no run.
spec fn are_extremes(edges: [Int], shortest: Int, longest: Int) -> Bool {
  shortest > 0
    and (every run in 0..edges.size - 1 {
      edges[run + 1] == edges[run] or shortest <= edges[run + 1] - edges[run] <= longest
    })
    and (any run in 0..edges.size - 1 { edges[run + 1] - edges[run] == shortest })
    and (any run in 0..edges.size - 1 { edges[run + 1] - edges[run] == longest })
}

// The slots begin with the edges of this many runs, and the rest repeat the last edge.
spec fn is_padded(slots: [Int], run_count: Int) -> Bool {
  0 < run_count < slots.size
    and slots[0] == 0
    and (every j in 0..run_count + 1 {
      every i in 0..j { slots[i] < slots[j] }
    })
    and (every i in run_count..slots.size { slots[i] == slots[run_count] })
}

spec fn Bounds.slots(self) -> [Int] {
  claim result.size == @max_runs() + 1
  claim every i in 0..result.size { result[i] <= @max_size() }

  match self {
    :narrow(slots) => slots.map(slot => Int(slot))
    :wide(slots) => slots
  }
}

spec fn never_falls(slots: [Int]) -> Bool {
  every j in 0..slots.size {
    every i in 0..j { slots[i] <= slots[j] }
  }
}

// Whether `kept` and `next` are right for a leaf with these edges.
spec fn Cut.is_in(self, edges: [Int]) -> Bool {
  0 <= @kept < edges.size
    and 0 <= @next < edges.size
    and 0 <= @start <= @end <= edges[edges.size - 1]
    and (@kept == 0 or edges[@kept - 1] < @start)
    and @start <= edges[@kept]
    and edges[@next] <= @end
    and (@next == edges.size - 1 or @end < edges[@next + 1])
}

spec fn Leaf.edges(self) -> [Int] { @bounds.slots()[..@values.size + 1] }

spec fn Leaf.items(self) -> [T] {
  claim result.size == @summary.size

  spread(@values, @edges())
}

proof fn Leaf.holds_at(self, run: Int, at: Int) {
  require 0 <= run < @values.size, @edges()[run] <= at < @edges()[run + 1]
  claim 0 <= at < @summary.size and @items()[at] == @values[run]
}

// Whether `after` has a leaf's slots once `count` items have been put in a cut, and the runs from
// the number `next` on have been given the numbers from `to` on.
spec fn Cut.gives(self, before: [Int], count: Int, next: Int, to: Int, after: [Int]) -> Bool {
  shift = count - (@end - @start)
  after.size == before.size
    and 0 <= @kept <= to < before.size
    and 0 <= next < before.size
    and (every i in 0..@kept { after[i] == before[i] })
    and (to == @kept or after[@kept] == @start)
    and after[to] == max(before[next], @end) + shift
    and every i in to + 1..after.size {
      after[i] == before[min(i - to + next, before.size - 1)] + shift
    }
}

// Whether `close` can be given these for a leaf's cut.
spec fn Leaf.can_close(self, cut: Cut, value: T?, count: Int, merges_later: Bool) -> Bool {
  cut.is_in(@edges())
    and not @is_full()
    and count >= 0
    and 0 < @summary.size - (cut.end - cut.start) + count <= @bounds.max_size()
    and if value is some(new) {
      count > 0
        and (cut.kept == 0 or @values[cut.kept - 1] != new)
        and merges_later == (cut.next < @values.size and new == @values[cut.next])
    } else {
      (count == 0 or cut.kept > 0)
        and merges_later
          == (cut.kept > 0
            and cut.next < @values.size
            and @values[cut.kept - 1] == @values[cut.next])
    }
}

// The value that `close` fills a cut with, if it's given any items.
spec fn Leaf.filler(self, cut: Cut, value: T?) -> T {
  require 0 <= cut.kept <= @values.size

  value else @values[max(cut.kept - 1, 0)]
}

spec fn replaced<T: Exact>(values: [T], kept: Int, next: Int, value: T?) -> [T] {
  require 0 <= kept <= values.size, 0 <= next <= values.size

  if value is some(new) {
    values[..kept] + [new] + values[next..]
  } else {
    values[..kept] + values[next..]
  }
}

proof fn Leaf.closing_is_sound(
  self,
  cut: Cut,
  value: T?,
  count: Int,
  merges_later: Bool,
  values: [T],
  slots: [Int],
) {
  spec next = cut.next + Int(merges_later)
  spec to = cut.kept + Int(value is not none)

  require @can_close(cut, value, count, merges_later)
  require values == replaced(@values, cut.kept, next, value)
  require cut.gives(@bounds.slots(), count, next, to, slots)

  claim is_padded(slots, values.size)
  claim neighbors_differ(values)
  claim slots[values.size] == @summary.size - (cut.end - cut.start) + count
}

proof fn Leaf.closing_splices(
  self,
  cut: Cut,
  value: T?,
  count: Int,
  merges_later: Bool,
  after: Leaf<T>,
) {
  spec next = cut.next + Int(merges_later)
  spec to = cut.kept + Int(value is not none)

  require @can_close(cut, value, count, merges_later)
  require after.values == replaced(@values, cut.kept, next, value)
  require cut.gives(@bounds.slots(), count, next, to, after.bounds.slots())
  require after.summary.size == @summary.size - (cut.end - cut.start) + count

  claim after.items()
    == @items()[..cut.start] + repeated(@filler(cut, value), count) + @items()[cut.end..]

  shift = count - (cut.end - cut.start)
  prove after.values.size == to + @values.size - next
  prove every at in 0..cut.start { after.items()[at] == @items()[at] } by {
    run = run_holding(@edges(), at)
    @holds_at(run, at)
    after.holds_at(run, at)
  }

  prove every at in cut.start..cut.start + count { after.items()[at] == @filler(cut, value) } by {
    after.holds_at(to - 1, at)
  }

  prove every at in cut.end..@summary.size { after.items()[at + shift] == @items()[at] } by {
    run = run_holding(@edges(), at)
    @holds_at(run, at)
    prove run >= cut.next
    after.holds_at(run - next + to, at + shift)
  }
}

proof fn Leaf.is_measured(self) {
  claim @summary.totals() == measured(@items())

  spread_is_measured(@values, @edges())
}

// Each of a leaf's runs is a whole run of its items.
proof fn Leaf.has_run(self, run: Int) {
  require 0 <= run < @values.size
  claim is_run(@items(), @edges()[run], @edges()[run + 1])
    and @items()[@edges()[run]] == @values[run]

  spread_has_run(@values, @edges(), run)
}
