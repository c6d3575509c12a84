// Reading a list's runs one after another, in either direction, without a lookup for each.

part of runlist

// Remembers where the last run was found. The next is nearly always in the same leaf, and the next
// leaf in the same branch, so a walk only goes back to the root after 128 runs or more.
type Finger<T: Owned + Equal + Copy> {
  list: read RunList<T>,

  // The lowest branch above the last leaf that was read, and where that branch starts.
  branch: read Tree<T>,
  branch_start: Int = 0,

  // The leaf that holds the last run, or none for the tail, and the run's number there.
  place: Placed<T>? = none,
  run: Int = 0,
}
  claim @branch.is_sound() and is_part(@list.tree.items(), @branch_start, @branch.items())
  claim if @place is some(place) { is_part(@list.tree.items(), place.start, place.leaf.items()) }
  claim 0 <= @run <= narrow_runs

// A finger that hasn't read anything yet.
fn RunList.finger(self) -> Finger<T> {
  claim identical(result.list, self)

  Finger { list: self, branch: @tree }
}

// Returns the run that holds an item. That's quick if it's `step` runs on from the last one.
inline fn Finger.run_at(edit self, index: Int, step: Int) -> Found<T> {
  proved require 0 <= index < @list.size(), -1 <= step <= 1
  claim identical(@list, old @list)
  claim result.is_run_of(@list.items()) and result.start <= index < result.end

  if @nearby(@run + step) is some(found) and found.start <= index < found.end {
    @run += step
    return found
  }

  @move_to(index)
}

// The run with this number in the finger's leaf, or in the tail, if there is one.
inline fn Finger.nearby(self, run: Int) -> Found<T>? {
  claim if result is some(found) { found.is_run_of(@list.items()) and 0 <= run <= narrow_runs }

  if @place is some(place) {
    if 0 <= run < place.leaf.values.size {
      proof @list.has_leaf_run(place, run)
      return place.run(run)
    }
  } else if 0 <= run < @list.tail.values.size {
    proof @list.has_tail_run(run)
    return @list.tail.run(run)
  }

  none
}

fn Finger.move_to(edit self, index: Int) -> Found<T> {
  proved require 0 <= index < @list.size()
  claim identical(@list, old @list)
  claim result.is_run_of(@list.items()) and result.start <= index < result.end

  if index >= @list.tail.start() {
    (@place, @run) = (none, @list.tail.number_at(index))
    proof @list.has_tail_run(@run)
    return @list.tail.run(@run)
  }

  if @place is none or not (0 <= index - @branch_start < @branch.size()) {
    (@branch, @branch_start) = @list.tree.descend(index, :lowest_branch)
  }

  Placed { leaf, start } = @branch.leaf_at(index - @branch_start)
  place = Placed { leaf, start: @branch_start + start }
  (@place, @run) = (place, leaf.bounds.run_at(index - place.start))
  proof @list.has_leaf_run(place, @run)
  place.run(@run)
}
