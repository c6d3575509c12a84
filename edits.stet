// Cutting trees and putting them together. Each function takes O(log r).

part of runlist

// The items from `start` up to `end`.
fn Tree.slice(self, start: Int, end: Int) -> Tree<T> {
  if start == end { return :empty }
  if end - start == @size() { return self }

  :branch(node) = self else {
    var runs = Flat<T> {}
    runs.add_tree(self, start, end)
    return runs.into_tree()
  }

  (first, last) = (node.child_at(start), node.child_at(end - 1))
  (left, right) = (node.children[first], node.children[last])
  (left_start, right_end) = (start - node.bounds[first], end - node.bounds[last])
  if first == last { return left.slice(left_start, right_end) }

  between = Branch.of(node.height, copy node.children[first + 1..last]).into_tree()
  Tree.concat(Tree.concat(left.slice(left_start, left.size()), between), right.slice(0, right_end))
}

// Adds the items from `start` up to `end` of a tree that's no more than a leaf.
fn Flat.add_tree(edit self, tree: Tree<T>, start: Int, end: Int) {
  require tree is not :branch(_)

  if tree is :leaf(leaf) { @add_part(leaf, start, end) }
}

// Puts one tree after another, and merges the runs that meet if they hold equal values.
fn Tree.join(take left: Tree<T>, take right: Tree<T>) -> Tree<T> {
  size = left.size()
  if left is :empty or right is :empty or left.item(size - 1) != right.item(0) {
    return Tree.concat(left, right)
  }

  moved = right.run_at(0).end
  Tree.concat(left.spliced(size, size, right.slice(0, moved)), right.slice(moved, right.size()))
}

// The items of `left` before `start`, then `middle`, and then the items of `right` from `end` on.
fn Tree.bridged(
  left: Tree<T>,
  start: Int,
  take middle: Tree<T>,
  right: Tree<T>,
  end: Int,
) -> Tree<T> {
  if left.height() > 0 or middle.height() > 0 or right.height() > 0 {
    return Tree.join(Tree.join(left.slice(0, start), middle), right.slice(end, right.size()))
  }

  var runs = Flat<T> {}
  runs.add_tree(left, 0, start)
  runs.add_tree(middle, 0, middle.size())
  runs.add_tree(right, end, right.size())
  runs.into_tree()
}

// The same tree, with `middle` in place of the items from `start` up to `end`.
fn Tree.spliced(take self, start: Int, end: Int, take middle: Tree<T>) -> Tree<T> {
  if self is not :branch(_) { return Tree.bridged(self, start, middle, self, end) }

  :branch(node) = take self else panic("it was a branch")
  node.into_owned().spliced(start, end, middle)
}

// This only touches the children that hold the range and the item on each side of it. Their first
// and last items then stay as they are, so no run can need merging with one outside them.
fn Branch.spliced(take self, start: Int, end: Int, take middle: Tree<T>) -> Tree<T> {
  (first, last) = (@child_at(start - 1), @child_at(end))
  (left_start, right_end) = (start - @bounds[first], end - @bounds[last])
  var removed = @remove(first, last + 1)
  piece = if first == last {
    removed.remove(0).spliced(left_start, right_end, middle)
  } else {
    Tree.bridged(removed[0], left_start, middle, removed[last - first], right_end)
  }

  @with_inserted(first, piece)
}
