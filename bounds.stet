// Where a leaf's runs start, counted from the start of the leaf.

part of runlist

// The most runs that a leaf can hold with each kind of bounds, and the most items with narrow ones.
const narrow_runs = 128
const wide_runs = 32
const narrow_size = 65_535

// The slots after the last run all hold the leaf's size, and there's always at least one. So a run
// ends where the next slot says, and a loop can go over every slot, in vectors and with no branch.
// Both cases take the same room, which holds four times as many runs if they're short.
type Bounds = narrow([u16; narrow_runs + 1]) | wide([Int; wide_runs + 1])

// A range of a leaf. The runs before `kept` have items before it, and those from `next` on have
// items after it. If it lies inside one run, that run is in both groups.
type Cut { start: Int, end: Int, kept: Int, next: Int }

fn fits_in_leaf(run_count: Int, size: Int) -> Bool {
  run_count <= wide_runs or (run_count <= narrow_runs and size <= narrow_size)
}

// The bounds of some runs that fit in a leaf, the last of which ends at `end`.
simd fn Bounds.of(starts: [Int], end: Int) -> Bounds {
  proved require starts.size > 0, is_rising(starts + [end]), starts[0] >= 0
  proved require fits_in_leaf(starts.size, end - starts[0])
  claim is_padded(result.slots(), starts.size)
  claim every run in 0..starts.size { result.slots()[run] == starts[run] - starts[0] }
  claim result.slots()[starts.size] == end - starts[0]
  claim result.max_runs() == if end - starts[0] <= narrow_size { narrow_runs } else { wide_runs }

  origin = starts[0]
  if end - origin <= narrow_size {
    var slots = [u16(end - origin); narrow_runs + 1]
    for run, start in starts { slots[run] = u16(start - origin) }
    :narrow(slots)
  } else {
    var slots = [end - origin; wide_runs + 1]
    for run, start in starts { slots[run] = start - origin }
    :wide(slots)
  }
}

fn Bounds.max_runs(self) -> Int {
  if self is :narrow(_) { narrow_runs } else { wide_runs }
}

fn Bounds.max_size(self) -> Int {
  if self is :narrow(_) { narrow_size } else { Int.max_value() }
}

fn Bounds.start_of(self, run: Int) -> Int {
  proved require 0 <= run <= @max_runs()
  claim result == @slots()[run]

  match self {
    :narrow(slots) => slots[run]
    :wide(slots) => slots[run]
  }
}

inline fn Bounds.set_start(edit self, run: Int, start: Int) {
  proved require 0 <= run <= @max_runs(), 0 <= start <= @max_size()
  claim @slots() == (old self).slots().with_item_at(run, start)

  match edit self {
    :narrow(slots) => slots[run] = u16(start)
    :wide(slots) => slots[run] = start
  }
}

// The number of the run that holds an item.
simd fn Bounds.run_at(self, index: Int) -> Int {
  proved require never_falls(@slots()), 0 <= @slots()[0] <= index < @slots()[@max_runs()]
  claim 0 <= result < @max_runs() and @slots()[result] <= index < @slots()[result + 1]

  @count_ended(index)
}

// Counts the runs that end at or before a position. At the leaf's end, that counts unused slots
// too.
inline fn Bounds.count_ended(self, position: Int) -> Int {
  proved require never_falls(@slots()), 0 <= position <= @max_size()
  claim 0 <= result <= @max_runs()
  claim result == 0 or @slots()[result] <= position
  claim result == @max_runs() or position < @slots()[result + 1]

  match self {
    :narrow(slots) => count_ended(slots, u16(position))
    :wide(slots) => count_ended(slots, position)
  }
}

inline fn count_ended<N: Number, n>(slots: [N; n], position: N) -> Int {
  proved require every j in 0..n {
    every i in 0..j { slots[i] <= slots[j] }
  }

  claim 0 <= result < n
  claim result == 0 or slots[result] <= position
  claim result == n - 1 or position < slots[result + 1]

  var count: u16 = 0
  for run in 0..n - 1 {
    // The slots never fall, so those that were counted are the first ones.
    invariant count <= run and (count == 0 or slots[count] <= position)
    invariant count == run or position < slots[Int(count) + 1]

    count += u16(slots[run + 1] <= position)
  }

  count
}

inline fn Bounds.cut(self, start: Int, end: Int, run_count: Int) -> Cut {
  proved require is_padded(@slots(), run_count), 0 <= start <= end <= @slots()[run_count]
  claim result.start == start and result.end == end and result.is_in(@slots()[..run_count + 1])

  kept = if start == 0 { 0 } else { @count_ended(start - 1) + 1 }
  Cut { start, end, kept, next: min(@count_ended(end), run_count) }
}

// The lengths of the shortest run and the longest.
inline fn Bounds.extremes(self) -> (Int, Int) {
  proved require never_falls(@slots()), @slots()[0] == 0, @slots()[@max_runs()] > 0
  claim are_extremes(@slots(), result.0, result.1)

  match self {
    :narrow(slots) => {
      (shortest, longest) = extreme_gaps(slots)
      (shortest, longest)
    }
    :wide(slots) => extreme_gaps(slots)
  }
}

inline fn extreme_gaps<N: Number, n>(slots: [N; n]) -> (N, N) {
  proved require every j in 0..n {
    every i in 0..j { slots[i] <= slots[j] }
  }

  proved require slots[0] == 0, slots[n - 1] > 0
  claim result.0 > 0
  claim every run in 0..n - 1 {
    slots[run + 1] == slots[run] or result.0 <= slots[run + 1] - slots[run] <= result.1
  }

  claim any run in 0..n - 1 { slots[run + 1] - slots[run] == result.0 }
  claim any run in 0..n - 1 { slots[run + 1] - slots[run] == result.1 }

  size = slots[n - 1]
  var shortest = size, longest: N = 0
  for run in 0..n - 1 {
    // Every run so far lies between the two. A gap of 0 is an unused slot.
    invariant every i in 0..run {
      slots[i + 1] == slots[i] or shortest <= slots[i + 1] - slots[i] <= longest
    }

    invariant (slots[run] == 0 and shortest == size)
      or any i in 0..run { slots[i + 1] - slots[i] == shortest }
    invariant (slots[run] == 0 and longest == 0)
      or any i in 0..run { slots[i + 1] - slots[i] == longest }

    gap = slots[run + 1] - slots[run]
    shortest = min(shortest, if gap == 0 { size } else { gap })
    longest = max(longest, gap)
  }

  (shortest, longest)
}

// Adds the starts of the runs from `first` up to `last` to a list, each moved by `shift`.
simd fn Bounds.add_starts(self, first: Int, last: Int, shift: Int, edit starts: List<Int>) {
  proved require 0 <= first <= last <= @max_runs() + 1
  proved require every run in first..last { 0 <= @slots()[run] + shift <= Int.max_value() }
  claim starts == old starts + @slots()[first..last].map(start => start + shift)

  match self {
    :narrow(slots) => for start in slots[first..last] { starts.push(Int(start) + shift) }
    :wide(slots) => for start in slots[first..last] { starts.push(start + shift) }
  }
}

// Puts `count` items in a cut, and gives the runs from the number `next` on the numbers from `to`
// on.
inline fn Bounds.close(edit self, cut: Cut, count: Int, next: Int, to: Int) {
  spec before = (old self).slots()
  proved require never_falls(before), before[0] == 0, count >= 0
  proved require 0 <= cut.kept <= to <= min(cut.kept + 1, @max_runs()),
    max(cut.kept - 1, 0) <= next < @max_runs()
  proved require 0 <= cut.start <= cut.end <= before[next + 1]
  proved require before[@max_runs()] - (cut.end - cut.start) + count <= @max_size()
  claim cut.gives(before, count, next, to, @slots())

  later_start = max(@start_of(next), cut.end) + (count - (cut.end - cut.start))
  @shift_ends(next, cut.end, cut.start + count)
  @renumber(next, to)
  @set_start(cut.kept, cut.start)
  @set_start(to, later_start)
}

// Moves the ends of the runs from the number `next` on, as far as from `old_end` to `new_end`.
inline fn Bounds.shift_ends(edit self, next: Int, old_end: Int, new_end: Int) {
  spec before = (old self).slots()
  proved require 0 <= next < before.size, 0 <= old_end <= @max_size(), 0 <= new_end <= @max_size()
  proved require every i in next + 1..before.size {
    0 <= before[i] - old_end <= @max_size() - new_end
  }

  claim @slots().size == before.size
  claim every i in 0..before.size {
    @slots()[i] == if i > next { before[i] - old_end + new_end } else { before[i] }
  }

  match edit self {
    :narrow(slots) => shift_ends(edit slots, next, u16(old_end), u16(new_end))
    :wide(slots) => shift_ends(edit slots, next, old_end, new_end)
  }
}

inline fn shift_ends<N: Number, n>(edit slots: [N; n], next: Int, old_end: N, new_end: N) {
  first = u16(next)
  for run in 0..n - 1 {
    moves = u16(run) >= first
    slots[run + 1] =
      slots[run + 1] - (if moves { old_end } else { 0 }) + (if moves { new_end } else { 0 })
  }
}

// Gives the runs from the number `next` on the numbers from `to` on.
inline fn Bounds.renumber(edit self, next: Int, to: Int) {
  spec before = (old self).slots()
  proved require 0 <= next < before.size, 0 <= to < before.size
  claim @slots().size == before.size
  claim every i in 0..before.size {
    @slots()[i] == before[if i < to { i } else { min(i - to + next, before.size - 1) }]
  }

  match edit self {
    :narrow(slots) => renumber(edit slots, next, to)
    :wide(slots) => renumber(edit slots, next, to)
  }
}

inline fn renumber<N: Number, n>(edit slots: [N; n], next: Int, to: Int) {
  size = slots[n - 1]
  moved = n - max(next, to)
  slots.copy_items(next, to, moved)
  slots[to + moved..].fill(size)
}
