// Runs in flat lists, where they're gathered before they're made into leaves.

part of runlist

// No Flat that's made into a tree has more runs than this.
const max_flat_runs = 3 * narrow_runs

// No run is empty, and no two neighbors are equal. The first run needn't start at 0.
type Flat<T: Owned + Equal + Copy> { values: List<T> = [], starts: List<Int> = [], end: Count = 0 }
  claim are_runs(@values, @starts + [@end]) and (@starts + [@end])[0] >= 0

// `RunList.filled` reaches this, so it can't require a count above 0 (see reading.stet).
fn Flat.filled(count: Count, take value: T) -> Flat<T> {
  claim result.end == count

  if count == 0 { Flat {} } else { Flat { values: [value], starts: [0], end: count } }
}

fn Flat.is_empty(self) -> Bool { @values.is_empty() }

fn Flat.start(self) -> Int { @starts.first() else @end }

fn Flat.ends_with(self, value: T) -> Bool {
  claim result == not stay_apart(@items(), [value])

  @values.last() is some(last) and last == value
}

// Printing reaches this, so it can't require that the run exists (see reading.stet).
fn Flat.end_of(self, run: Int) -> Int { @starts.get(run + 1) else @end }

fn Flat.run(self, run: Int) -> Found<T> {
  proved require 0 <= run < @values.size

  Found { value: @values[run], start: @starts[run], end: @end_of(run) }
}

// The number of the run that holds an item.
fn Flat.number_at(self, index: Int) -> Int { @starts.partition_point(start => start <= index) - 1 }

fn Flat.run_at(self, index: Int) -> Found<T> {
  proved require @start() <= index < @end
  claim is_run(@items(), result.start - @start(), result.end - @start())
  claim result.value == @items()[result.start - @start()] and result.start <= index < result.end

  @run(@number_at(index))
}

fn Flat.reserve(edit self, run_count: Int) {
  proved require 0 <= run_count <= narrow_runs
  claim identical(self, old self)

  @values.reserve(run_count)
  @starts.reserve(run_count)
}

// Adds a run that isn't empty, and whose value differs from the last one's.
fn Flat.start_run(edit self, take value: T, count: Int) {
  spec before = old self
  proved require 0 < count <= Int.max_value() - @end, stay_apart(@items(), [value])
  claim @items() == before.items() + repeated(value, count)
  claim @start() == before.start() and @values.size == before.values.size + 1
  claim @end == old @end + count

  @values.push(value)
  @starts.push(@end)
  @end += count
}

// Adds items to the last run.
inline fn Flat.lengthen(edit self, count: Int) {
  spec before = old self
  proved require not @is_empty(), 0 <= count <= Int.max_value() - @end
  claim @items() == before.items() + repeated(before.items()[before.items().size - 1], count)
  claim @start() == before.start() and @values.size == before.values.size

  @end += count
}

fn Flat.push(edit self, take value: T, count: Int) {
  spec before = old self
  proved require 0 <= count <= Int.max_value() - @end
  claim @items() == before.items() + repeated(value, count)
  claim @start() == before.start() and @values.size <= before.values.size + 1

  if @ends_with(value) { @lengthen(count) } else if count > 0 { @start_run(value, count) }
}

// Adds a leaf's items from `start` up to `end`.
fn Flat.add_part(edit self, leaf: Leaf<T>, start: Int, end: Int) {
  spec before = old self
  proved require 0 <= start <= end <= leaf.summary.size, end - start <= Int.max_value() - @end
  claim @items() == before.items() + leaf.items()[start..end]
  claim @start() == before.start() and @values.size <= before.values.size + narrow_runs

  if start == end { return }

  (first, last) = (leaf.bounds.run_at(start), leaf.bounds.run_at(end - 1))
  shift = @end - start
  @reserve(last + 1 - first)
  @push(leaf.values[first], 1)

  spec begun = self
  proof @has_ends()
  @values.extend(leaf.values[first + 1..last + 1])
  leaf.bounds.add_starts(first + 1, last + 1, shift, edit @starts)
  @end = end + shift
  proof {
    leaf.holds_at(first, start)
    begun.goes_on_with(leaf, start, end, first, last, @values, @starts + [@end])
  }
}

// Removes the runs from this number on, and returns them.
fn Flat.split_off(edit self, run: Int) -> Flat<T> {
  proved require 0 <= run < @values.size
  claim (old self).splits_into(self, result) and @values.size == run

  end = replace(edit @end, @starts[run])
  Flat { values: @values.split_off(run), starts: @starts.split_off(run), end }
}

// Removes the runs before this number, and returns them.
fn Flat.take_first(edit self, run: Int) -> Flat<T> {
  proved require 0 <= run < @values.size
  claim (old self).splits_into(result, self) and result.values.size == run

  first = Flat { values: copy @values[..run], starts: copy @starts[..run], end: @starts[run] }
  @values.remove_range(0, run)
  @starts.remove_range(0, run)
  first
}

fn Flat.fits_in_leaf(self) -> Bool { fits_in_leaf(@values.size, @end - @start()) }

fn Flat.into_tree(take self) -> Tree<T> {
  proved require @values.size <= max_flat_runs
  claim result.is_sound() and result.items() == @items() and result.height() <= 1

  if @is_empty() { :empty } else if @fits_in_leaf() { @into_leaf() } else { @into_halves() }
}

simd fn Flat.into_leaf(take self) -> Tree<T> {
  proved require not @is_empty(), @fits_in_leaf()
  claim result is :leaf(leaf) and leaf.items() == @items() and leaf.values.size == @values.size

  (size, run_count) = (@end - @starts[0], @values.size)
  bounds = Bounds.of(@starts, @end)
  (shortest, longest) = bounds.extremes()
  proof spread_moves(@values, @edges(), bounds.slots()[..run_count + 1])
  @values.shrink_to_fit()
  summary = Summary { size, run_count, shortest, longest }
  :leaf(Frozen.of(Leaf { values: take @values, summary, bounds }))
}

// Makes a branch of two leaves, or of more if a half doesn't fit in one.
fn Flat.into_halves(take self) -> Tree<T> {
  proved require 2 * min_runs <= @values.size <= max_flat_runs
  claim result.is_sound() and result.items() == @items() and result.height() == 1

  var leaves = List<Tree<T>>()
  @add_halves(edit leaves)
  Branch.of(1, leaves).into_tree()
}

fn Flat.add_halves(take self, edit leaves: List<Tree<T>>) {
  proved require 2 * min_runs <= @values.size, are_leaves_before(leaves, self)
  claim are_leaves_of(leaves, items_of(old leaves) + @items())
  claim 2 <= leaves.size - (old leaves).size <= @values.size / min_runs
  decreases 2 * @values.size

  later = @split_off(@values.size / 2)
  @add_leaves(edit leaves)
  later.add_leaves(edit leaves)
}

fn Flat.add_leaves(take self, edit leaves: List<Tree<T>>) {
  proved require min_runs <= @values.size, are_leaves_before(leaves, self)
  claim are_leaves_of(leaves, items_of(old leaves) + @items())
  claim 1 <= leaves.size - (old leaves).size <= @values.size / min_runs
  decreases 2 * @values.size + 1

  if not @fits_in_leaf() { return @add_halves(edit leaves) }

  leaf = @into_leaf()

  leaves.push(leaf)
}
