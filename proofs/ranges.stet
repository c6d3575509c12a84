// Facts about absorbing in a range of a plain list.

part of runlist

// Whether this is the item that `smoothed_in` picks.
spec fn is_next_in<T: Exact>(items: [T], first: Int, start: Int, end: Int, min_count: Int) -> Bool {
  is_short_in(items, first, start, end, min_count) and every at in 0..items.size {
    if is_short_in(items, at, start, end, min_count) {
      run_length(items, first) + Int(at < first) <= run_length(items, at)
    }
  }
}

// Whether this is the turn of that item's run, or none if there's no such item. The items that the
// proofs cover all equal themselves, so none is missing.
spec fn is_next_turn<T: Exact>(
  next: Turn?,
  items: [T],
  start: Int,
  end: Int,
  min_count: Int,
) -> Bool {
  first = in_shortest_short_run(items, start, end, min_count, items.size)
  turn = next else return first is none
  first == turn.at
    and is_run(items, turn.at, turn.at + turn.length)
    and turn.start == start
    and turn.end == end
    and not turn.is_missing
}

proof fn next_is_absorbed<T: Exact>(items: [T], first: Int, start: Int, end: Int, min_count: Int) {
  require count_runs(items) > 1, is_next_in(items, first, start, end, min_count)
  claim smoothed_in(items, start, end, min_count)
    == smoothed_in(absorbed(items, first), start, end, min_count)
}

// The rule keeps the size, leaves no short run in the range, and spares all the other runs.
proof fn smoothing_in_is_safe<T: Exact>(items: [T], start: Int, end: Int, min_count: Int) {
  spec after = smoothed_in(items, start, end, min_count)
  claim after.size == items.size
  claim count_runs(after) <= 1
    or every at in 0..after.size { not is_short_in(after, at, start, end, min_count) }
  claim every at in 0..items.size {
    is_short_in(items, at, start, end, min_count) or after[at] == items[at]
  }

  decreases count_runs(items)

  if count_runs(items) > 1
      and in_shortest_short_run(items, start, end, min_count, items.size) is some(first) {
    next = absorbed(items, first)
    absorbing_removes_a_run(items, first)

    // Every other run can only grow, so it never becomes short or comes to lie in the range.
    prove every at in 0..items.size {
      is_short_in(items, at, start, end, min_count)
        or (next[at] == items[at] and not is_short_in(next, at, start, end, min_count))
    }

    smoothing_in_is_safe(next, start, end, min_count)
  }
}

proof fn whole_range_is_smoothed<T: Exact>(items: [T], min_count: Int) {
  claim smoothed_in(items, 0, items.size, min_count) == smoothed(items, min_count)
  decreases count_runs(items)

  if count_runs(items) > 1 {
    first = in_shortest_run(items, items.size)
    if run_length(items, first) < min_count {
      absorbing_removes_a_run(items, first)
      whole_range_is_smoothed(absorbed(items, first), min_count)
    }
  }
}

// Whether a part of a list has all the short runs that lie in a range, and no others lie in its own
// range, from `first` up to `last`.
spec fn has_short_runs<T: Exact>(
  items: [T],
  start: Int,
  end: Int,
  from: Int,
  part: [T],
  first: Int,
  last: Int,
  min_count: Int,
) -> Bool {
  is_part(items, from, part) and every at in 0..items.size {
    is_short_in(items, at, start, end, min_count)
      == is_short_in(part, at - from, first, last, min_count)
  }
}

// Then the two have the same run to absorb next.
proof fn part_has_next<T: Exact>(
  items: [T],
  start: Int,
  end: Int,
  from: Int,
  part: [T],
  first: Int,
  last: Int,
  min_count: Int,
  next: Int,
) {
  require has_short_runs(items, start, end, from, part, first, last, min_count)
  require is_next_in(part, next, first, last, min_count)
  claim is_next_in(items, from + next, start, end, min_count)
}

// The runs that lie wholly in a range are those between the runs that reach outside it.
proof fn inside_has_short_runs<T: Exact>(
  items: [T],
  start: Int,
  end: Int,
  from: Int,
  to: Int,
  min_count: Int,
) {
  require 0 <= start <= end <= items.size
  require from == if start > 0 { run_end(items, start - 1) } else { start }
  require to == if end < items.size { run_start(items, end) } else { end }

  spec part = items[from..max(from, to)]
  claim has_short_runs(items, start, end, from, part, 0, part.size, min_count)
}

// Whether the items from `from` up to `to` are a range, and the rest of the run beside each end.
spec fn is_around<T: Exact>(items: [T], from: Int, start: Int, end: Int, to: Int) -> Bool {
  0 <= from <= start <= end <= to <= items.size
    and (start == 0 or from < start)
    and (end == items.size or end < to)
    and is_seam(items, from)
    and is_seam(items, to)
    and (every at in from..start { items[at] == items[from] })
    and every at in end..to { items[at] == items[to - 1] }
}

proof fn around_has_short_runs<T: Exact>(
  items: [T],
  from: Int,
  start: Int,
  end: Int,
  to: Int,
  min_count: Int,
) {
  require is_around(items, from, start, end, to)

  spec part = items[from..to]
  spec first = Int(start > 0)
  spec last = part.size - Int(end < items.size)
  claim has_short_runs(items, start, end, from, part, first, last, min_count)
}

// A run of a part is absorbed there as it is in the list, if the part has its neighbors.
proof fn part_absorbs<T: Exact>(items: [T], from: Int, to: Int, at: Int) {
  require 0 <= from <= at < to <= items.size, is_seam(items, from), is_seam(items, to)
  require from == 0 or from < run_start(items, at), to == items.size or run_end(items, at) < to
  claim absorbed(items, at) == items[..from] + absorbed(items[from..to], at - from) + items[to..]
}

// Absorbing in a range only depends on the run beside each end, and not on those beyond.
proof fn smoothing_is_local<T: Exact>(
  items: [T],
  from: Int,
  start: Int,
  end: Int,
  to: Int,
  min_count: Int,
) {
  require is_around(items, from, start, end, to)

  spec part = items[from..to]
  spec first = Int(start > 0)
  spec last = part.size - Int(end < items.size)
  claim smoothed_in(items, start, end, min_count)
    == items[..from] + smoothed_in(part, first, last, min_count) + items[to..]

  decreases count_runs(items)

  around_has_short_runs(items, from, start, end, to, min_count)
  if in_shortest_short_run(part, first, last, min_count, part.size) is some(next) {
    if count_runs(part) > 1 {
      after = absorbed(items, from + next)
      one_run(items)

      // The list and the part absorb the same run, in the same way.
      part_has_next(items, start, end, from, part, first, last, min_count, next)
      next_is_absorbed(items, from + next, start, end, min_count)
      part_absorbs(items, from, to, from + next)
      absorbing_removes_a_run(items, from + next)
      smoothing_is_local(after, from, start, end, to, min_count)
    } else {
      // The only run is the whole list.
      one_run(part)
    }
  } else {
    prove in_shortest_short_run(items, start, end, min_count, items.size) is none
  }
}
