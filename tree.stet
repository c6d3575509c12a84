// The balanced tree behind a RunList. It's a B-tree, with many runs in each leaf, so that a lookup
// passes through few nodes and a run takes little more memory than its value.
//
// Copies of a tree share its nodes. An edit takes over the nodes on its path, and only has to copy
// those that another tree still uses.

part of runlist

// Every node but the root has at least this many runs or children, which keeps the tree shallow.
const min_runs = 8
const min_children = 16

const max_children = 128

// How many children are tried around a guess, before a search of them all.
const guess_window = 8

type Tree<T: Owned + Equal + Copy> = empty | leaf(Frozen<Leaf<T>>) | branch(Frozen<Branch<T>>)

// What a node knows about all the runs under it.
type Summary {
  size: Int = 0,
  run_count: Int = 0,
  shortest: Int = Int.max_value(),
  longest: Int = 0,
}

type Leaf<T: Owned + Equal + Copy> { values: List<T>, summary: Summary, bounds: Bounds }
  claim is_padded(@bounds.slots(), @values.size) and neighbors_differ(@values)
  claim @summary.run_count == @values.size and @summary.size == @bounds.slots()[@values.size]
  claim are_extremes(@bounds.slots(), @summary.shortest, @summary.longest)

type Branch<T: Owned + Equal + Copy> {
  children: List<Tree<T>> = [],

  // Where each child starts, and then where the last one ends.
  bounds: List<Int> = [0],
  summary: Summary = Summary {},

  // Every leaf is this many levels down.
  height: Int,
}

fn Summary.plus(self, other: Summary) -> Summary {
  Summary {
    size: @size + other.size,
    run_count: @run_count + other.run_count,
    shortest: min(@shortest, other.shortest),
    longest: max(@longest, other.longest),
  }
}

fn Tree.summary(self) -> Summary {
  match self {
    :empty => Summary {}
    :leaf(leaf) => leaf.summary
    :branch(node) => node.summary
  }
}

fn Tree.size(self) -> Int { @summary().size }

fn Tree.height(self) -> Int {
  if self is :branch(node) { node.height } else { 0 }
}

// Whether it has too few runs or children to be anything but a root.
fn Tree.is_underfull(self) -> Bool {
  match self {
    :empty => true
    :leaf(leaf) => leaf.values.size < min_runs
    :branch(node) => node.children.size < min_children
  }
}

fn Leaf.length_of(self, run: Int) -> Int { @bounds.start_of(run + 1) - @bounds.start_of(run) }

// The number of the child that holds an item, or of the nearest if it's outside the branch.
inline fn Branch.child_at(self, index: Int) -> Int {
  // Children tend to be of similar sizes, so this first looks around where the item would then be.
  // That reads one part of the bounds, where a search would wait for several in turn.
  count = @children.size
  if count > guess_window {
    guess = index / (@summary.size / count)
    @children.prefetch(guess)
    first = (guess - guess_window / 2).clamp(0, count - guess_window)
    near = @bounds[first..first + guess_window + 1]
    if (near[0] <= index) & (index < near[guess_window]) {
      var child = first
      for slot in 1..guess_window { child += Int(near[slot] <= index) }
      return child
    }
  }

  @search(index)
}

// A binary search, with no branch that depends on the bounds.
fn Branch.search(self, index: Int) -> Int {
  var first = 0, count = @children.size
  while count > 1 {
    half = count / 2
    first += half * Int(@bounds[first + half] <= index)
    count -= half
  }

  first
}

// A run of a tree, with a borrow of its value.
type Found<T: Owned + Equal + Copy> { value: read T, start: Int, end: Int }

fn Found.length(self) -> Int { @end - @start }

fn Found.span(self) -> Span<T> { Span { value: @value, start: @start, end: @end } }

// A leaf, and where it starts in its tree.
type Placed<T: Owned + Equal + Copy> { leaf: read Leaf<T>, start: Int }

fn Placed.run(self, run: Int) -> Found<T> {
  Found {
    value: @leaf.values[run],
    start: @start + @leaf.bounds.start_of(run),
    end: @start + @leaf.bounds.start_of(run + 1),
  }
}

// Goes down to a leaf. At each branch, `choose` is told where that starts, and picks a child.
inline fn Tree.descend(self, choose: fn(Branch<T>, Int) -> Int) -> Placed<T> {
  from self

  var tree: read Tree<T> = self, start = 0
  while tree is :branch(node) {
    child = choose(node, start)
    start += node.bounds[child]
    tree = node.children[child]
  }

  :leaf(leaf) = tree else panic("an empty tree has no runs")
  Placed { leaf, start }
}

fn Tree.leaf_at(self, index: Int) -> Placed<T> {
  @descend((node, start) => node.child_at(index - start))
}

fn Tree.item(self, index: Int) -> read T {
  place = @leaf_at(index)
  place.leaf.values[place.leaf.bounds.run_at(index - place.start)]
}

fn Tree.run_at(self, index: Int) -> Found<T> {
  place = @leaf_at(index)
  place.run(place.leaf.bounds.run_at(index - place.start))
}

// The earliest run that's as long as any, or as short, as `extreme` picks from a summary.
fn Tree.first_extreme(self, extreme: fn(Summary) -> Int) -> Found<T> {
  from self

  length = extreme(@summary())
  place = @descend((node, _) => {
    node.children.find_where(child => extreme(child.summary()) == length)
      else panic("a branch's summary comes from its children")
  })

  var run = 0
  while place.leaf.length_of(run) != length { run += 1 }
  place.run(run)
}

// Adds a borrow of each leaf to a list, in order.
fn Tree.collect_leaves(self, edit leaves: List<read Leaf<T>>) {
  from self

  match self {
    :empty => {}
    :leaf(leaf) => leaves.push(leaf)
    :branch(node) => for child in node.children { child.collect_leaves(edit leaves) }
  }
}

fn Tree.leaves(self) -> List<read Leaf<T>> {
  var leaves = List<read Leaf<T>>()
  @collect_leaves(edit leaves)
  leaves
}
