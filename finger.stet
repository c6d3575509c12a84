// Reading a list's runs one after another, in either direction, without a lookup for each.

part of runlist

// Remembers where the last run was found. The next is nearly always in the same leaf, and the next
// leaf in the same branch, so a walk only goes back to the root after 128 runs or more.
type Finger<T: Owned + Equal + Copy> {
  list: read RunList<T>,

  // The lowest branch above the last leaf that was read, and where that branch starts.
  branch: read Tree<T>,
  branch_start: Int = 0,

  // The leaf that holds the last run, or none for the tail, and the run's number there.
  place: Placed<T>? = none,
  run: Int = 0,
}

// A finger that hasn't read anything yet.
fn RunList.finger(self) -> Finger<T> { Finger { list: self, branch: @tree } }

// Returns the run that holds an item. That's quick if it's `step` runs on from the last one.
inline fn Finger.run_at(edit self, index: Int, step: Int) -> Found<T> {
  if @nearby(@run + step) is some(found) and found.start <= index < found.end {
    @run += step
    return found
  }

  @move_to(index)
}

// The run with this number in the finger's leaf, or in the tail, if there is one.
inline fn Finger.nearby(self, run: Int) -> Found<T>? {
  if @place is some(place) {
    if 0 <= run < place.leaf.values.size { return place.run(run) }
  } else if 0 <= run < @list.tail.values.size {
    return @list.tail.run(run)
  }

  none
}

fn Finger.move_to(edit self, index: Int) -> Found<T> {
  if index >= @list.tail.start() {
    (@place, @run) = (none, @list.tail.number_at(index))
    return @list.tail.run(@run)
  }

  if @place is none or not (0 <= index - @branch_start < @branch.size()) {
    (@branch, @branch_start) = @list.tree.lowest_branch_at(index)
  }

  Placed { leaf, start } = @branch.leaf_at(index - @branch_start)
  place = Placed { leaf, start: @branch_start + start }
  (@place, @run) = (place, leaf.bounds.run_at(index - place.start))
  place.run(@run)
}

// The branch just above the leaf that holds an item, and where it starts. A lone leaf is its own.
fn Tree.lowest_branch_at(self, index: Int) -> (read Tree<T>, Int) {
  var tree: read Tree<T> = self, start = 0
  while tree is :branch(node) and node.height > 1 {
    child = node.child_at(index - start)
    start += node.bounds[child]
    tree = node.children[child]
  }

  (tree, start)
}
