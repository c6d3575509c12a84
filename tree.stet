// The balanced tree behind a RunList, which has one run in each leaf.
//
// Nodes never change. An edit makes new ones along a few paths and shares the rest, so copying a
// tree takes constant time, and neither rebalancing nor splitting a run copies a value.

part of runlist

type Positive = Int where it >= 1

type Tree<T: Owned + Equal + Copy> = empty | leaf(Frozen<T>, Positive) | branch(Frozen<Branch<T>>)

// The numbers describe the whole subtree.
type Branch<T: Owned + Equal + Copy> {
  left: Tree<T>,
  right: Tree<T>,
  size: Positive,
  run_count: Positive,
  height: Positive,
  longest: Positive,
  shortest: Positive,
}
  claim @size == @left.size() + @right.size()
  claim @run_count == @left.run_count() + @right.run_count()
  claim @height == max(@left.height(), @right.height()) + 1
  claim @longest == max(@left.longest(), @right.longest())
  claim @shortest == min(@left.shortest(), @right.shortest())

fn Tree.size(self) -> Count {
  match self {
    :empty => 0
    :leaf(_, count) => count
    :branch(node) => node.size
  }
}

fn Tree.run_count(self) -> Count {
  match self {
    :empty => 0
    :leaf(_, _) => 1
    :branch(node) => node.run_count
  }
}

// The number of branches on the longest path to a leaf.
fn Tree.height(self) -> Count {
  if self is :branch(node) { node.height } else { 0 }
}

// The length of the longest run.
fn Tree.longest(self) -> Count {
  if self is :branch(node) { node.longest } else { @size() }
}

// The length of the shortest run.
fn Tree.shortest(self) -> Count {
  if self is :branch(node) { node.shortest } else { @size() }
}

fn Tree.filled(count: Count, take value: T) -> Tree<T> {
  claim result.items() == repeated(old value, count)

  if count == 0 { :empty } else { :leaf(Frozen.of(value), count) }
}

// Builds a tree from runs that `push_merged` collected.
fn Tree.of(runs: [Run<T>]) -> Tree<T> {
  claim result.items() == expanded(runs)
  claim if is_merged(runs) { result.is_sound() }
  claim terminates

  if runs.is_empty() { return :empty }
  if runs.size == 1 { return Tree.filled(runs[0].count, runs[0].value) }

  half = runs.size / 2
  proof expanded_in_parts(runs, half)

  // The halves meet at the values of two neighboring runs, which differ.
  proof if is_merged(runs) {
    expanded_ends(runs[..half])
    expanded_ends(runs[half..])
  }

  // allow(deep-input): each level halves the runs.
  Tree.concat(Tree.of(runs[..half]), Tree.of(runs[half..]))
}

fn Tree.parent_of(take left: Tree<T>, take right: Tree<T>) -> Tree<T> {
  size = left.size() + right.size()
  run_count = left.run_count() + right.run_count()
  height = max(left.height(), right.height()) + 1
  longest = max(left.longest(), right.longest())
  shortest = min(left.shortest(), right.shortest())
  :branch(Frozen.of(Branch { left, right, size, run_count, height, longest, shortest }))
}

fn Tree.item(self, index: Int) -> read T {
  require 0 <= index < @size()
  claim result == @items()[index]

  match self {
    :empty => panic("an empty tree has no items")
    :leaf(shared, _) => shared.value
    :branch(node) => {
      seam = node.left.size()
      if index < seam { node.left.item(index) } else { node.right.item(index - seam) }
    }
  }
}

// Returns the start and the end of the run that holds an item.
fn Tree.run_around(self, index: Int) -> (Count, Count) {
  require 0 <= index < @size()
  claim result.0 <= index < result.1 <= @size()
  claim every at in result.0..result.1 { @items()[at] == @items()[index] }
  claim if @is_sound() {
    result.0 == run_start(@items(), index) and result.1 == run_end(@items(), index)
  }

  :branch(node) = self else return (0, @size())
  seam = node.left.size()
  if index < seam { return node.left.run_around(index) }

  (start, end) = node.right.run_around(index - seam)
  (seam + start, seam + end)
}

// Returns the start and the end of the earliest run that's as long as any.
fn Tree.first_longest(self) -> (Count, Count) {
  require self is not :empty
  claim if @is_sound() {
    is_run(@items(), result.0, result.1)
      and result.1 - result.0 == @longest()
      and every at in 0..result.0 { run_length(@items(), at) < @longest() }
  }

  :branch(node) = self else return (0, @size())
  proof if @is_sound() { node.splits_runs() }
  if node.left.longest() == node.longest { return node.left.first_longest() }

  (start, end) = node.right.first_longest()
  (node.left.size() + start, node.left.size() + end)
}

// Returns the start and the end of the earliest run that's as short as any.
fn Tree.first_shortest(self) -> (Count, Count) {
  require self is not :empty
  claim if @is_sound() {
    is_run(@items(), result.0, result.1)
      and result.1 - result.0 == @shortest()
      and every at in 0..result.0 { run_length(@items(), at) > @shortest() }
  }

  :branch(node) = self else return (0, @size())
  proof if @is_sound() { node.splits_runs() }
  if node.left.shortest() == node.shortest { return node.left.first_shortest() }

  (start, end) = node.right.first_shortest()
  (node.left.size() + start, node.left.size() + end)
}

// Adds a copy of each run to `out`, in order.
fn Tree.collect_runs(self, edit out: List<Run<T>>) {
  claim if @is_sound() and is_merged(old out) and stay_apart(expanded(old out), @items()) {
    is_merged(out)
  }

  claim out.size == old out.size + @run_count()
  claim expanded(out) == expanded(old out) + @items()

  match self {
    :empty => {}
    :leaf(shared, count) => out.push(Run { value: shared.value, count })
    :branch(node) => {
      node.left.collect_runs(edit out)
      node.right.collect_runs(edit out)
    }
  }
}
