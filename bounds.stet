// Where a leaf's runs start, counted from the start of the leaf.

part of runlist

const narrow_slots = 128
const wide_slots = 32

// The most items that a leaf with narrow bounds can hold.
const narrow_size = 65_535

// The slots after the last run all hold the leaf's size, and there's always at least one. So a run
// ends where the next slot says, and a loop can go over every slot, in vectors and with no branch.
// Both cases take the same room, which holds four times as many runs if they're short.
type Bounds = narrow([u16; narrow_slots]) | wide([Int; wide_slots])

// Whether one leaf can hold this many runs and items.
fn fits_in_leaf(run_count: Int, size: Int) -> Bool {
  run_count < wide_slots or (run_count < narrow_slots and size <= narrow_size)
}

// The bounds of some runs that fit in a leaf, the last of which ends at `end`.
fn Bounds.of(starts: [Int], end: Int) -> Bounds {
  origin = starts[0]
  if end - origin <= narrow_size {
    var slots = [u16(end - origin); narrow_slots]
    for run, start in starts { slots[run] = u16(start - origin) }
    :narrow(slots)
  } else {
    var slots = [end - origin; wide_slots]
    for run, start in starts { slots[run] = start - origin }
    :wide(slots)
  }
}

fn Bounds.start_of(self, run: Int) -> Int {
  match self {
    :narrow(slots) => slots[run]
    :wide(slots) => slots[run]
  }
}

// The number of the run that holds an item.
simd fn Bounds.run_at(self, index: Int) -> Int {
  match self {
    :narrow(slots) => {
      item = u16(index)
      var started: u16 = 0
      for start in slots { started += u16(start <= item) }
      Int(started) - 1
    }
    :wide(slots) => {
      var started = 0
      for start in slots { started += Int(start <= index) }
      started - 1
    }
  }
}

// The lengths of the shortest run and the longest.
simd fn Bounds.extremes(self, run_count: Int) -> (Int, Int) {
  var shortest = Int.max_value(), longest = 0
  for run in 0..run_count {
    length = @start_of(run + 1) - @start_of(run)
    (shortest, longest) = (min(shortest, length), max(longest, length))
  }

  (shortest, longest)
}

// Adds the starts of the runs from `first` up to `last` to a list, each moved by `shift`.
simd fn Bounds.add_starts(self, first: Int, last: Int, shift: Int, edit starts: List<Int>) {
  match self {
    :narrow(slots) => for start in slots[first..last] { starts.push(Int(start) + shift) }
    :wide(slots) => for start in slots[first..last] { starts.push(start + shift) }
  }
}
