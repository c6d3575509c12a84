// Where a leaf's runs start, counted from the start of the leaf.

part of runlist

// The most runs that a leaf can hold with each kind of bounds, and the most items with narrow ones.
const narrow_runs = 128
const wide_runs = 32
const narrow_size = 65_535

// The slots after the last run all hold the leaf's size, and there's always at least one. So a run
// ends where the next slot says, and a loop can go over every slot, in vectors and with no branch.
// Both cases take the same room, which holds four times as many runs if they're short.
type Bounds = narrow([u16; narrow_runs + 1]) | wide([Int; wide_runs + 1])

// A range of a leaf. The runs before `kept` have items before it, and those from `next` on have
// items after it. If it lies inside one run, that run is in both groups.
type Cut { start: Int, end: Int, kept: Int, next: Int }

fn fits_in_leaf(run_count: Int, size: Int) -> Bool {
  run_count <= wide_runs or (run_count <= narrow_runs and size <= narrow_size)
}

// The bounds of some runs that fit in a leaf, the last of which ends at `end`.
simd fn Bounds.of(starts: [Int], end: Int) -> Bounds {
  origin = starts[0]
  if end - origin <= narrow_size {
    var slots = [u16(end - origin); narrow_runs + 1]
    for run, start in starts { slots[run] = u16(start - origin) }
    :narrow(slots)
  } else {
    var slots = [end - origin; wide_runs + 1]
    for run, start in starts { slots[run] = start - origin }
    :wide(slots)
  }
}

fn Bounds.max_runs(self) -> Int {
  if self is :narrow(_) { narrow_runs } else { wide_runs }
}

fn Bounds.max_size(self) -> Int {
  if self is :narrow(_) { narrow_size } else { Int.max_value() }
}

fn Bounds.start_of(self, run: Int) -> Int {
  match self {
    :narrow(slots) => slots[run]
    :wide(slots) => slots[run]
  }
}

inline fn Bounds.set_start(edit self, run: Int, start: Int) {
  match edit self {
    :narrow(slots) => slots[run] = u16(start)
    :wide(slots) => slots[run] = start
  }
}

// The number of the run that holds an item.
simd fn Bounds.run_at(self, index: Int) -> Int { @count_ended(index) }

// Counts the runs that end at or before a position. At the leaf's end, that counts unused slots
// too.
inline fn Bounds.count_ended(self, position: Int) -> Int {
  match self {
    :narrow(slots) => count_ended(slots, u16(position))
    :wide(slots) => count_ended(slots, position)
  }
}

inline fn count_ended<N: Number, n>(slots: [N; n], position: N) -> Int {
  var count: u16 = 0
  for run in 0..n - 1 { count += u16(slots[run + 1] <= position) }
  count
}

inline fn Bounds.cut(self, start: Int, end: Int, run_count: Int) -> Cut {
  kept = if start == 0 { 0 } else { @count_ended(start - 1) + 1 }
  Cut { start, end, kept, next: min(@count_ended(end), run_count) }
}

// The lengths of the shortest run and the longest.
inline fn Bounds.extremes(self) -> (Int, Int) {
  match self {
    :narrow(slots) => {
      (shortest, longest) = extreme_gaps(slots)
      (shortest, longest)
    }
    :wide(slots) => extreme_gaps(slots)
  }
}

inline fn extreme_gaps<N: Number, n>(slots: [N; n]) -> (N, N) {
  size = slots[n - 1]
  var shortest = size, longest: N = 0
  for run in 0..n - 1 {
    gap = slots[run + 1] - slots[run]
    shortest = min(shortest, if gap == 0 { size } else { gap })
    longest = max(longest, gap)
  }

  (shortest, longest)
}

// Adds the starts of the runs from `first` up to `last` to a list, each moved by `shift`.
simd fn Bounds.add_starts(self, first: Int, last: Int, shift: Int, edit starts: List<Int>) {
  match self {
    :narrow(slots) => for start in slots[first..last] { starts.push(Int(start) + shift) }
    :wide(slots) => for start in slots[first..last] { starts.push(start + shift) }
  }
}

// Moves the ends of the runs from the number `next` on, as far as from `old_end` to `new_end`.
inline fn Bounds.shift_ends(edit self, next: Int, old_end: Int, new_end: Int) {
  match edit self {
    :narrow(slots) => shift_ends(edit slots, next, u16(old_end), u16(new_end))
    :wide(slots) => shift_ends(edit slots, next, old_end, new_end)
  }
}

inline fn shift_ends<N: Number, n>(edit slots: [N; n], next: Int, old_end: N, new_end: N) {
  first = u16(next)
  for run in 0..n - 1 {
    moves = u16(run) >= first
    slots[run + 1] =
      slots[run + 1] - (if moves { old_end } else { 0 }) + (if moves { new_end } else { 0 })
  }
}

// Gives the runs from the number `next` on the numbers from `to` on.
inline fn Bounds.renumber(edit self, next: Int, to: Int) {
  match edit self {
    :narrow(slots) => renumber(edit slots, next, to)
    :wide(slots) => renumber(edit slots, next, to)
  }
}

inline fn renumber<N: Number, n>(edit slots: [N; n], next: Int, to: Int) {
  size = slots[n - 1]
  moved = n - max(next, to)
  slots.copy_items(next, to, moved)
  slots[to + moved..].fill(size)
}
