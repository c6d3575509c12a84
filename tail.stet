// The runs that were pushed last wait in a flat list, the tail, until there are enough to fill a
// leaf. So most pushes never touch the tree. Every other edit first moves the tail into the tree.

part of runlist

// This fills one leaf with narrow bounds, or four with wide ones, and leaves room for an edit.
const max_tail_runs = narrow_runs - 8

// A tree of all the runs, including the tail's.
fn RunList.whole(self) -> Tree<T> {
  claim result.is_sound() and result.items() == @items()

  if @tail.is_empty() { @tree } else { Tree.concat(@tree, @tail.into_tree()) }
}

inline fn RunList.flush(edit self) {
  claim @items() == (old self).items() and @tail.is_empty()

  if not @tail.is_empty() { @move_tail_to_tree() }
}

fn RunList.move_tail_to_tree(edit self) {
  claim @items() == (old self).items() and @tail.is_empty()
  claim @size() == old @size()

  start = @tail.start()
  if @tail.values.size == 1 and start > 0 {
    // Pushes may take turns with other edits, so this is done without making a leaf.
    proof spread_has_run(@tail.values, @tail.edges(), 0)
    @tail.starts.clear()
    @tree.splice(start, start, :run(@tail.values.remove(0), @tail.end - start))
  } else {
    tail = replace(edit @tail, Flat { end: @size() })
    @tree = Tree.concat(replace(edit @tree, :empty), tail.into_tree())
  }
}

// Pushes a value that the tail doesn't end with.
fn RunList.push_other(edit self, take value: T, count: Count) {
  proved require stay_apart(@tail.items(), [value]), count <= Int.max_value() - @size()
  claim @items() == (old self).items() + repeated(value, count)
  claim @size() == old @size() + count

  if count == 0 { return }

  if @tail.values.size == max_tail_runs {
    @flush()
    @tail.reserve(max_tail_runs)
  } else if @tail.is_empty() and @size() > 0 and @tree.item(@size() - 1) == value {
    @reopen_last_run()
    @tail.lengthen(count)
    return
  }

  @tail.start_run(value, count)
}

// Moves the tree's last run to the empty tail, so that pushes can lengthen it.
fn RunList.reopen_last_run(edit self) {
  proved require @tail.is_empty(), @size() > 0
  claim @items() == (old self).items() and not @tail.is_empty()
  claim @size() == old @size()

  end = @size()
  Span { value, start, .. } = @tree.run_at(end - 1).span()
  @tree.splice(start, end, :nothing)
  @tail.end = start
  @tail.start_run(value, end - start)
}

fn RunList.item(self, index: Int) -> read T {
  proved require 0 <= index < @size()
  claim result == @items()[index]

  if index < @tail.start() { @tree.item(index) } else { @tail.run_at(index).value }
}

fn RunList.run_around(self, index: Int) -> Found<T> {
  proved require 0 <= index < @size()
  claim result.is_run_of(@items()) and result.start <= index < result.end

  if index < @tail.start() { return @tree.run_at(index) }

  found = @tail.run_at(index)
  proof part_has_run(
    @items(),
    @tail.start(),
    @tail.items(),
    found.start - @tail.start(),
    found.end - @tail.start(),
  )
  found
}
