// Runs in flat lists, where they're gathered before they're made into leaves.

part of runlist

// No run is empty, and no two neighbors are equal. The first run needn't start at 0.
type Flat<T: Owned + Equal + Copy> { values: List<T> = [], starts: List<Int> = [], end: Count = 0 }

fn Flat.is_empty(self) -> Bool { @values.is_empty() }

fn Flat.start(self) -> Int { @starts.first() else @end }

fn Flat.ends_with(self, value: T) -> Bool { @values.last() is some(last) and last == value }

fn Flat.run(self, run: Int) -> Found<T> {
  Found { value: @values[run], start: @starts[run], end: @starts.get(run + 1) else @end }
}

fn Flat.run_at(self, index: Int) -> Found<T> {
  @run(@starts.partition_point(start => start <= index) - 1)
}

fn Flat.reserve(edit self, run_count: Int) {
  @values.reserve(run_count)
  @starts.reserve(run_count)
}

// Adds a run that isn't empty, and whose value differs from the last one's.
fn Flat.start_run(edit self, take value: T, count: Int) {
  @values.push(value)
  @starts.push(@end)
  @end += count
}

fn Flat.push(edit self, take value: T, count: Int) {
  if @ends_with(value) { @end += count } else if count > 0 { @start_run(value, count) }
}

// Adds a leaf's items from `start` up to `end`.
fn Flat.add_part(edit self, leaf: Leaf<T>, start: Int, end: Int) {
  if start == end { return }

  (first, last) = (leaf.bounds.run_at(start), leaf.bounds.run_at(end - 1))
  shift = @end - start
  @reserve(last + 1 - first)
  @push(leaf.values[first], 1)
  @values.extend(leaf.values[first + 1..last + 1])
  leaf.bounds.add_starts(first + 1, last + 1, shift, edit @starts)
  @end = end + shift
}

// Removes the runs from this number on, and returns them.
fn Flat.split_off(edit self, run: Int) -> Flat<T> {
  end = replace(edit @end, @starts[run])
  Flat { values: @values.split_off(run), starts: @starts.split_off(run), end }
}

// Removes the runs before this number, and returns them.
fn Flat.take_first(edit self, run: Int) -> Flat<T> {
  first = Flat { values: copy @values[..run], starts: copy @starts[..run], end: @starts[run] }
  @values.remove_range(0, run)
  @starts.remove_range(0, run)
  first
}

simd fn Flat.into_tree(take self) -> Tree<T> {
  run_count = @values.size
  if run_count == 0 { return :empty }

  size = @end - @starts[0]
  if not fits_in_leaf(run_count, size) { return @into_halves() }

  bounds = Bounds.of(@starts, @end)
  (shortest, longest) = bounds.extremes()
  @values.shrink_to_fit()
  summary = Summary { size, run_count, shortest, longest }
  :leaf(Frozen.of(Leaf { values: take @values, summary, bounds }))
}

fn Flat.into_halves(take self) -> Tree<T> {
  later = @split_off(@values.size / 2)

  // allow(deep-input): each level halves the runs.
  Tree.concat(@into_tree(), later.into_tree())
}
