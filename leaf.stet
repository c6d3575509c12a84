// Editing a leaf in place, which is all that most edits come to.

part of runlist

// An edit adds at most two runs, when it falls inside one.
fn Leaf.is_full(self) -> Bool { @values.size + 2 > @bounds.max_runs() }

// Asks for a leaf's memory all at once, since its reader would otherwise wait for each part in
// turn. A cache line holds 32 narrow slots or 8 wide ones. Values come in any size, and those of
// short runs, such as statuses, are the likeliest to fit in the three lines that this asks for.
inline fn Leaf.prefetch(self) {
  match @bounds {
    :narrow(slots) => {
      for slot in 0..=narrow_runs by 32 { slots.prefetch(slot) }
      for run in [0, @values.size / 2, @values.size - 1] { @values.prefetch(run) }
    }
    :wide(slots) => for slot in 0..=wide_runs by 8 { slots.prefetch(slot) }
  }
}

inline fn Tree.prefetch(self) {
  if self is :leaf(leaf) { leaf.prefetch() }
}

// The same runs, in two leaves.
fn Leaf.halved(take self) -> Tree<T> {
  proved require @is_full()
  claim result.is_sound() and result.items() == @items() and result.height() == 1

  var starts = List<Int>()
  @bounds.add_starts(0, @values.size, 0, edit starts)
  end = @summary.size
  Flat { values: take @values, starts, end }.into_halves()
}

// Removes the items from `start` up to `end`, which can't be all of them.
simd fn Leaf.remove(edit self, start: Int, end: Int) {
  spec before = (old self).items()
  proved require 0 <= start <= end <= @summary.size, end - start < @summary.size, not @is_full()
  claim @items() == before[..start] + before[end..]

  cut = @bounds.cut(start, end, @values.size)
  merges = cut.kept > 0 and cut.next < @values.size and @values[cut.kept - 1] == @values[cut.next]
  @close(cut, none, 0, merges)
}

// Puts `count` copies of a value in place of the items from `start` up to `end`.
simd fn Leaf.fill(edit self, start: Int, end: Int, take value: T, count: Int) {
  spec before = (old self).items()
  proved require 0 <= start <= end <= @summary.size, count > 0, not @is_full()
  proved require @summary.size - (end - start) + count <= @bounds.max_size()
  claim @items() == before[..start] + repeated(value, count) + before[end..]

  cut = @bounds.cut(start, end, @values.size)
  merges_earlier = cut.kept > 0 and @values[cut.kept - 1] == value
  merges_later = cut.next < @values.size and value == @values[cut.next]
  @close(cut, if merges_earlier { none } else { value }, count, merges_later)
}

// Puts `count` items in a cut. They start a run if there's a value for one, and otherwise lengthen
// the run before. The run after them may merge into that too, since the earlier value is kept.
inline fn Leaf.close(edit self, cut: Cut, take value: T?, count: Int, merges_later: Bool) {
  spec before = old self
  proved require @can_close(cut, value, count, merges_later)
  claim @items()
    == before.items()[..cut.start]
      + repeated(before.filler(cut, value), count)
      + before.items()[cut.end..]

  size = @summary.size + (count - (cut.end - cut.start))

  // The later runs move from the number `next` to the number `to`.
  next = cut.next + Int(merges_later)
  to = cut.kept + Int(value is not none)

  spec given = value
  replace_values(edit @values, cut.kept, next, value)
  @bounds.close(cut, count, next, to)
  proof before.closing_is_sound(cut, given, count, merges_later, @values, @bounds.slots())
  (shortest, longest) = @bounds.extremes()
  @summary = Summary { size, run_count: @values.size, shortest, longest }
  proof before.closing_splices(cut, given, count, merges_later, self)
}

// Leaves the values before `kept`, then any new one, and then those from `next` on. If `next` is
// below `kept`, a run is being split, and its value is in both groups.
inline fn replace_values<T: Owned + Copy>(
  edit values: List<T>,
  kept: Int,
  next: Int,
  take value: T?,
) {
  proved require 0 <= kept <= values.size <= narrow_runs, max(kept - 1, 0) <= next <= values.size
  claim values == replaced(old values, kept, next, value)

  // A list would otherwise double its room, and most of these lists are soon copied or split.
  values.reserve_exact(max(kept + Int(value is not none) - next, 0))
  if next < kept { values.insert(kept, values[next]) }

  var first_gone = kept
  if take value is some(new) {
    if kept < next { values[kept] = new } else { values.insert(kept, new) }
    first_gone += 1
  }

  if first_gone < next { values.remove_range(first_gone, next) }
}
