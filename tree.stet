// The balanced tree behind a RunList. It's a B-tree, with many runs in each leaf, so that a lookup
// passes through few nodes and a run takes little more memory than its value.
//
// Copies of a tree share its nodes. An edit takes over the nodes on its path, and only has to copy
// those that another tree still uses.

part of runlist

// Every node but the root has at least this many runs or children, which keeps the tree shallow.
const min_runs = 8
const min_children = 16

const max_children = 128

// How many children are tried around a guess, before a search of them all.
const guess_window = 8

type Tree<T: Owned + Equal + Copy> = empty | leaf(Frozen<Leaf<T>>) | branch(Frozen<Branch<T>>)

// What a node knows about all the runs under it.
type Summary {
  size: Int = 0,
  run_count: Int = 0,
  shortest: Int = Int.max_value(),
  longest: Int = 0,
}

type Leaf<T: Owned + Equal + Copy> { values: List<T>, summary: Summary, bounds: Bounds }
  claim is_padded(@bounds.slots(), @values.size) and neighbors_differ(@values)
  claim @summary.run_count == @values.size and @summary.size == @bounds.slots()[@values.size]
  claim are_extremes(@bounds.slots(), @summary.shortest, @summary.longest)

type Branch<T: Owned + Equal + Copy> {
  children: List<Tree<T>> = [],

  // Where each child starts, and then where the last one ends.
  bounds: List<Int> = [0],
  summary: Summary = Summary {},

  // Every leaf is this many levels down.
  height: Int,
}

fn Summary.plus(self, other: Summary) -> Summary {
  Summary {
    size: @size + other.size,
    run_count: @run_count + other.run_count,
    shortest: min(@shortest, other.shortest),
    longest: max(@longest, other.longest),
  }
}

fn Tree.summary(self) -> Summary {
  match self {
    :empty => Summary {}
    :leaf(leaf) => leaf.summary
    :branch(node) => node.summary
  }
}

fn Tree.size(self) -> Int { @summary().size }

fn Tree.height(self) -> Int {
  if self is :branch(node) { node.height } else { 0 }
}

// Whether it has too few runs or children to be anything but a root.
fn Tree.is_underfull(self) -> Bool {
  match self {
    :empty => true
    :leaf(leaf) => leaf.values.size < min_runs
    :branch(node) => node.children.size < min_children
  }
}

fn Leaf.length_of(self, run: Int) -> Int {
  proved require 0 <= run < @values.size

  @bounds.start_of(run + 1) - @bounds.start_of(run)
}

// The number of the child that holds an item, or of the nearest if it's outside the branch.
inline fn Branch.child_at(self, index: Int) -> Int {
  proved require @is_tallied(), @children.size > 0, fit_under(@children, @height), index >= -1
  claim @is_child_at(result, index)

  // Children tend to be of similar sizes, so this first looks around where the item would then be.
  // That reads one part of the bounds, where a search would wait for several in turn.
  count = @children.size
  proof {
    bounds_add_up(@bounds, @children)
    each_has_an_item(@children, @height)
  }

  if count > guess_window {
    guess = index / (@summary.size / count)
    @children.prefetch(guess)
    first = (guess - guess_window / 2).clamp(0, count - guess_window)
    near = @bounds[first..first + guess_window + 1]
    if (near[0] <= index) & (index < near[guess_window]) {
      var child = first
      for slot in 1..guess_window {
        invariant first <= child < first + slot and @bounds[child] <= index
        invariant child == first + slot - 1 or index < @bounds[child + 1]

        child += Int(near[slot] <= index)
      }

      return child
    }
  }

  @search(index)
}

// A binary search, with no branch that depends on the bounds.
fn Branch.search(self, index: Int) -> Int {
  proved require @bounds.size == @children.size + 1, @children.size > 0, never_falls(@bounds)
  claim @is_child_at(result, index)

  var first = 0, count = @children.size
  while count > 1 {
    // The child is one of the `count` from `first` on.
    invariant first >= 0 and 1 <= count <= @children.size - first
    invariant first == 0 or @bounds[first] <= index
    invariant first + count == @children.size or index < @bounds[first + count]

    half = count / 2
    first += half * Int(@bounds[first + half] <= index)
    count -= half
  }

  first
}

// A run of a tree, with a borrow of its value.
type Found<T: Owned + Equal + Copy> { value: read T, start: Int, end: Int }

fn Found.length(self) -> Int { @end - @start }

fn Found.span(self) -> Span<T> { Span { value: @value, start: @start, end: @end } }

// A leaf, and where it starts in its tree.
type Placed<T: Owned + Equal + Copy> { leaf: read Leaf<T>, start: Int }

fn Placed.run(self, run: Int) -> Found<T> {
  proved require 0 <= run < @leaf.values.size, 0 <= @start <= Int.max_value() - @leaf.summary.size

  Found {
    value: @leaf.values[run],
    start: @start + @leaf.bounds.start_of(run),
    end: @start + @leaf.bounds.start_of(run + 1),
  }
}

// Where a descent stops: at a leaf, or at the branch just above one. A lone leaf stands for both.
type Level = leaf | lowest_branch

// The node of a level that holds an item, and where it starts.
inline fn Tree.descend(self, index: Int, level: Level) -> (read Tree<T>, Int) {
  proved require @is_sound(), 0 <= index < @size()
  claim result.0.is_sound() and is_part(@items(), result.1, result.0.items())
  claim result.1 <= index < result.1 + result.0.size()
  claim if level is :leaf { result.0 is :leaf(_) }

  var tree: read Tree<T> = self, start = 0
  while tree is :branch(node) and (level is :leaf or node.height > 1) {
    // The node is the part of the tree from `start` on, and holds the item.
    invariant tree.is_sound() and is_part(@items(), start, tree.items())
    invariant start <= index < start + tree.size()
    decreases tree.height()

    child = node.child_at(index - start)
    proof {
      bounds_add_up(node.bounds, node.children)
      tree.has_child(node, child)
    }

    start += node.bounds[child]
    tree = node.children[child]
  }

  (tree, start)
}

fn Tree.leaf_at(self, index: Int) -> Placed<T> {
  proved require @is_sound(), 0 <= index < @size()
  claim is_part(@items(), result.start, result.leaf.items())
  claim result.start <= index < result.start + result.leaf.summary.size

  (tree, start) = @descend(index, :leaf)
  :leaf(leaf) = tree else panic("an empty tree has no runs")
  Placed { leaf, start }
}

fn Tree.item(self, index: Int) -> read T {
  proved require @is_sound(), 0 <= index < @size()
  claim result == @items()[index]

  place = @leaf_at(index)
  run = place.leaf.bounds.run_at(index - place.start)
  proof place.leaf.holds_at(run, index - place.start)
  place.leaf.values[run]
}

fn Tree.run_at(self, index: Int) -> Found<T> {
  proved require @is_sound(), 0 <= index < @size()
  claim result.is_run_of(@items()) and result.start <= index < result.end

  place = @leaf_at(index)
  run = place.leaf.bounds.run_at(index - place.start)
  proof place.leaf.has_run(run)

  place.run(run)
}

fn Summary.has_extreme(self, length: Int) -> Bool { @shortest == length or @longest == length }

// The earliest run of a length, which has to be that of the shortest run or the longest.
fn Tree.first_extreme(self, length: Int) -> Found<T> {
  proved require @is_sound(), self is not :empty, @summary().has_extreme(length)
  claim result.is_run_of(@items()) and result.end - result.start == length
  claim every at in 0..result.start { run_length(@items(), at) != length }
  decreases @height()

  match self {
    :empty => panic("an empty tree has no runs")
    :leaf(leaf) => leaf.first_run_of(length)
    :branch(node) => {
      proof extremes_are_a_childs(node.children)
      child = node.children.find_where(child => child.summary().has_extreme(length))
        else panic("a branch's summary comes from its children")
      Found { value, start, end } = node.children[child].first_extreme(length)
      proof {
        @has_child(node, child)
        @lacks_length(node, child, length)
        part_has_run(@items(), node.bounds[child], node.children[child].items(), start, end)
        part_keeps_runs(@items(), node.bounds[child], node.bounds[child + 1])
      }

      Found { value, start: node.bounds[child] + start, end: node.bounds[child] + end }
    }
  }
}

fn Leaf.first_run_of(self, length: Int) -> Found<T> {
  proved require @summary.has_extreme(length)
  claim result.is_run_of(@items()) and result.end - result.start == length
  claim every at in 0..result.start { run_length(@items(), at) != length }

  var run = 0
  while @length_of(run) != length {
    invariant run >= 0 and any later in run..@values.size {
      @bounds.slots()[later + 1] - @bounds.slots()[later] == length
    }

    invariant every at in 0..@edges()[run] { run_length(@items(), at) != length }
    decreases @values.size - run

    proof @has_run(run)
    prove every at in @edges()[run]..@edges()[run + 1] { run_length(@items(), at) != length } by {
      run_is_unique(@items(), @edges()[run], @edges()[run + 1], at)
    }

    run += 1
  }

  proof @has_run(run)
  Placed { leaf: self, start: 0 }.run(run)
}
