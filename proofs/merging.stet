// Facts about mapping and zipping: where a Cursor is, and what a Merger makes of the results.

part of runlist

spec fn Merger.items(self) -> [T] { @tree.items() + @merged.items() }

// The results up to `end` have been merged, and none is waiting.
spec fn Merger.is_up_to(self, end: Int) -> Bool {
  @merged.end == end and @values.is_empty() and @starts.is_empty()
}

// What `push` would make of a Flat, if it were given a value for the items up to `end`.
spec fn Flat.pushed(self, value: T, end: Int) -> Flat<T> {
  require @end < end <= Int.max_value(), @values.size < max_flat_runs
  claim result.items() == @items() + repeated(value, end - @end) and result.start() == @start()

  proof @has_ends()

  if @ends_with(value) {
    longer = Flat { ..self, end }
    proof @lengthens_to(longer)
    return longer
  }

  proof spread_grows(@values, @edges(), @values + [value], @starts + [@end] + [end])
  Flat { values: @values + [value], starts: @starts + [@end], end }
}

// Whether this has the runs of `before`, and then those of these numbers.
spec fn Flat.picks(self, before: Flat<T>, values: [T], starts: [Int], picked: [u16]) -> Bool {
  count = before.values.size
  @values.size == count + picked.size
    and values.size == starts.size
    and @start() == before.start()
    and (every run in 0..count {
      @values[run] == before.values[run] and @starts[run] == before.starts[run]
    })
    and every i in 0..picked.size {
      picked[i] < values.size
        and @values[count + i] == values[picked[i]]
        and @starts[count + i] == starts[picked[i]]
    }
}

proof fn spread_goes_on<T: Exact>(values: [T], edges: [Int], run: Int) {
  require edges.size == values.size + 1, is_rising(edges), 0 <= run < values.size

  spec items = spread(values, edges)
  claim items[..edges[run + 1] - edges[0]]
    == items[..edges[run] - edges[0]] + repeated(values[run], edges[run + 1] - edges[run])
}

// One more run adds its items.
proof fn spread_grows<T: Exact>(values: [T], edges: [Int], more_values: [T], more_edges: [Int]) {
  spec last = values.size

  require edges.size == last + 1, more_values.size == last + 1, more_edges.size == last + 2
  require values.is_prefix_of(more_values),
    edges.is_prefix_of(more_edges),
    is_rising(edges),
    edges[last] < more_edges[last + 1]

  claim is_rising(more_edges)
  claim spread(more_values, more_edges)
    == spread(values, edges) + repeated(more_values[last], more_edges[last + 1] - edges[last])
}

spec fn is_filled<T: Exact>(items: [T], start: Int, end: Int, value: T) -> Bool {
  0 <= start < end <= items.size and every at in start..end { items[at] == value }
}

// Whether the runs from this number on, and then the later leaves, hold the items from `start` on.
spec fn Cursor.is_at(self, run: Int, start: Int) -> Bool {
  0 <= @next_leaf <= @leaves.size
    and @ends.size == @values.size
    and 0 <= run <= @values.size <= narrow_runs
    and (run == @values.size or is_filled(items_in(@leaves), start, @ends[run], @values[run]))
    and (every later in run + 1..@values.size {
      is_filled(items_in(@leaves), @ends[later - 1], @ends[later], @values[later])
    })
    and items_in(@leaves[..@next_leaf]).size
      == if run == @values.size { start } else { @ends[@values.size - 1] }
}

proof fn Cursor.moves_on(self, run: Int, start: Int, end: Int) {
  require @is_at(run, start), run < @values.size, start < end <= @ends[run]
  claim @is_at(run + Int(end == @ends[run]), end)
    and is_filled(items_in(@leaves), start, end, @values[run])
}
