// Absorbing short runs one at a time, with a lookup for each. sweep.stet is quicker for many.

part of runlist

// Gives the run from `start` up to `end` the value of its longer neighbor, if it has one.
inline fn RunList.absorb_run(edit self, start: Int, end: Int) {
  proved require @tail.is_empty(), is_run(@items(), start, end)
  claim @items() == absorbed((old self).items(), start) and @tail.is_empty()
  claim @size() == old @size()

  proof run_is_unique(@items(), start, end, start)
  if start == 0 and end == @size() { return }

  // At an end of the list, the only neighbor stands for both.
  earlier = @tree.run_at(if start > 0 { start - 1 } else { end })
  later = @tree.run_at(if end < @size() { end } else { start - 1 })
  proof {
    if start > 0 {
      run_is_unique(@items(), earlier.start, earlier.end, start - 1)
    }

    if end < @size() { run_is_unique(@items(), later.start, later.end, end) }
  }

  // The fill covers the neighbor too, so that the two become one run even if its value isn't equal
  // to itself, as a NaN isn't.
  longer = if earlier.length() >= later.length() { earlier } else { later }
  @fill(min(start, longer.start), max(end, longer.end), longer.value)
}

// An item that isn't equal to itself, such as a NaN, is taken to be missing. Its run is never
// absorbed for being short, since a long row of them may be stored as many short runs.
fn is_missing<T: Equal>(value: T) -> Bool { value != value }

// The shortest run of a range, from `at` on, and that range. The least Turn comes first.
type Turn { length: Int, at: Int, is_missing: Bool, start: Int, end: Int }

Turn is Ordered

// The turn of the shortest run that lies wholly between `start` and `end`, the earliest on a tie,
// or none if no such run is short.
fn Tree.next_turn(self, start: Int, end: Int, min_count: Int) -> Turn? {
  proved require @is_sound(), 0 <= start <= end <= @size()
  claim is_next_turn(result, @items(), start, end, min_count)

  proof measures_every_run(@items())
  if @summary().shortest >= min_count { return none }

  from = if start > 0 { @run_at(start - 1).end } else { start }
  to = if end < @size() { @run_at(end).start } else { end }
  inside = @slice(from, max(from, to))
  length = inside.summary().shortest
  proof {
    inside_has_short_runs(@items(), start, end, from, to, min_count)
    measures_every_run(inside.items())
  }

  if length >= min_count { return none }

  Found { value, start: first, .. } = inside.first_extreme(length)
  proof {
    run_is_unique(inside.items(), first, first + length, first)
    part_has_next(@items(), start, end, from, inside.items(), 0, inside.size(), min_count, first)
  }

  Turn { length, at: from + first, is_missing: is_missing(value), start, end }
}

// Absorbs the short runs that lie wholly between `start` and `end`, the shortest first.
//
// A search would find a run of missing items again and again, so its range is cut in two around it.
// The parts still have to take turns, since the run between them can grow from either side. Without
// missing items there's only ever one part, and that's the case that is proved.
fn RunList.absorb_in_turn(edit self, start: Int, end: Int, min_count: Int) {
  spec goal = smoothed_in((old self).items(), start, end, min_count)
  proved require @tail.is_empty(), 0 <= start <= end <= @size()
  claim @items() == goal
  claim @size() == old @size()

  prove identical(@items(), @tree.items())
  var next = @tree.next_turn(start, end, min_count), others = Heap<Turn>()
  while @run_count() > 1 and next is some(turn) {
    invariant @size() == old @size()
    invariant @tail.is_empty() and smoothed_in(@items(), start, end, min_count) == goal
    invariant others.is_empty() and is_next_turn(next, @items(), start, end, min_count)
    decreases count_runs(@items())

    if turn.is_missing {
      queue(edit others, @tree.next_turn(turn.start, turn.at, min_count))
      next = @tree.next_turn(turn.at + turn.length, turn.end, min_count)
    } else {
      proof absorbing_removes_a_run(@items(), turn.at)
      @absorb_run(turn.at, turn.at + turn.length)
      prove identical(@items(), @tree.items())
      next = @tree.next_turn(turn.start, turn.end, min_count)
    }

    if not others.is_empty() {
      queue(edit others, next)
      next = others.pop((a, b) => a < b)
    }
  }
}

fn queue(edit turns: Heap<Turn>, next: Turn?) {
  if next is some(turn) { turns.push(turn, (a, b) => a < b) }
}
