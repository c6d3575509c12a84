// Absorbing short runs one at a time, with a lookup for each. sweep.stet is quicker for many.

part of runlist

// An item that isn't equal to itself, such as a NaN, is taken to be missing. Its run is never
// absorbed for being short, since a long row of them may be stored as many short runs.
fn is_missing<T: Equal>(value: T) -> Bool { value != value }

// Where the shortest run that lies wholly between `start` and `end` starts, the earliest on a tie,
// or none if no such run is short.
fn Tree.next_to_absorb(self, start: Int, end: Int, min_count: Int) -> Int? {
  proved require @is_sound(), 0 <= start <= end <= @size()
  claim result == in_shortest_short_run(@items(), start, end, min_count, @size())

  from = if start > 0 { @run_at(start - 1).end } else { start }
  to = if end < @size() { @run_at(end).start } else { end }
  inside = @slice(from, max(from, to))
  shortest = inside.summary().shortest
  proof {
    inside_has_short_runs(@items(), start, end, from, to, min_count)
    measures_every_run(inside.items())
  }

  if shortest >= min_count { return none }

  first = inside.first_extreme(shortest).start
  proof {
    run_is_unique(inside.items(), first, first + shortest, first)
    part_has_next(@items(), start, end, from, inside.items(), 0, inside.size(), min_count, first)
  }

  from + first
}

// A range, and the length and the start of its shortest run. The least Turn comes first.
type Turn { length: Int, at: Int, start: Int, end: Int }

Turn is Ordered

fn Tree.queue_turn(self, start: Int, end: Int, min_count: Int, edit turns: Heap<Turn>) {
  proved require @is_sound(), 0 <= start <= end <= @size()

  at = @next_to_absorb(start, end, min_count) else return
  turns.push(Turn { length: @run_at(at).length(), at, start, end }, (a, b) => a < b)
}

// Goes on absorbing one run at a time, once the shortest has turned out to be of missing items.
//
// A search would find that run again and again, so the range is cut in two around it. The parts
// still have to take turns, since the run between them can grow from either side.
inline fn RunList.absorb_around_missing(edit self, start: Int, end: Int, min_count: Int) {
  // The items that the proofs cover all equal themselves, so this function is only tested. It
  // can't have claims, and is inline so that its callers can tell that it keeps the size.
  proved require any item in @items() { is_missing(item) }

  var turns = Heap<Turn>()
  @tree.queue_turn(start, end, min_count, edit turns)
  while @run_count() > 1 and turns.pop((a, b) => a < b) is some(turn) {
    if is_missing(@tree.item(turn.at)) {
      @tree.queue_turn(turn.start, turn.at, min_count, edit turns)
      @tree.queue_turn(turn.at + turn.length, turn.end, min_count, edit turns)
    } else {
      @absorb_run_at(turn.at)
      @tree.queue_turn(turn.start, turn.end, min_count, edit turns)
    }
  }
}
