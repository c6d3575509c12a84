// Cutting trees and putting them together. Each function takes O(log r).

part of runlist

// The items from `start` up to `end`.
fn Tree.slice(self, start: Int, end: Int) -> Tree<T> {
  proved require @is_sound(), 0 <= start <= end <= @size()
  claim result.is_sound() and result.items() == @items()[start..end]
  decreases @height()

  if start == end { return :empty }
  if end - start == @size() { return self }

  :branch(node) = self else {
    var runs = Flat<T> {}
    runs.add_tree(self, start, end)
    return runs.into_tree()
  }

  (first, last) = (node.child_at(start), node.child_at(end - 1))
  proof {
    bounds_add_up(node.bounds, node.children)
    @has_child(node, first)
    @has_child(node, last)
  }

  (left, right) = (node.children[first], node.children[last])
  (left_start, right_end) = (start - node.bounds[first], end - node.bounds[last])
  left.prefetch()
  if first == last { return left.slice(left_start, right_end) }

  // A short slice is made as one leaf, even if it comes from two.
  right.prefetch()
  proof @has_children(node, first + 1, last)
  if node.height == 1 and last == first + 1 {
    var runs = Flat<T> {}
    runs.add_tree(left, left_start, left.size())
    runs.add_tree(right, 0, right_end)
    return runs.into_tree()
  }

  between = Branch.of(node.height, copy node.children[first + 1..last]).into_tree()
  Tree.concat(Tree.concat(left.slice(left_start, left.size()), between), right.slice(0, right_end))
}

// Adds the items from `start` up to `end` of a tree that's no more than a leaf.
fn Flat.add_tree(edit self, tree: Tree<T>, start: Int, end: Int) {
  require tree is not :branch(_)
  spec before = old self
  proved require 0 <= start <= end <= tree.size(), end - start <= Int.max_value() - @end
  claim @items() == before.items() + tree.items()[start..end]
  claim @start() == before.start() and @values.size <= before.values.size + narrow_runs

  if tree is :leaf(leaf) { @add_part(leaf, start, end) }
}

// Puts one tree after another, and merges the runs that meet if they hold equal values.
fn Tree.join(take left: Tree<T>, take right: Tree<T>) -> Tree<T> {
  proved require left.is_sound(), right.is_sound(), left.size() + right.size() <= Int.max_value()
  claim result.is_sound() and result.items() == left.items() + right.items()
  decreases (left.size() + right.size(), 10)

  size = left.size()
  if left is :empty or right is :empty or left.item(size - 1) != right.item(0) {
    return Tree.concat(left, right)
  }

  moved = right.run_at(0).end
  left.splice(size, size, :run(right.item(0), moved))
  right.splice(0, moved, :nothing)
  Tree.concat(left, right)
}

// The items of `left` before `start`, then `middle`, and then the items of `right` from `end` on.
fn Tree.bridged(
  left: Tree<T>,
  start: Int,
  take middle: Tree<T>,
  right: Tree<T>,
  end: Int,
) -> Tree<T> {
  proved require left.is_sound(), middle.is_sound(), right.is_sound()
  proved require 0 <= start <= left.size(), 0 <= end <= right.size()
  proved require start + middle.size() + (right.size() - end) <= Int.max_value()
  claim result.is_sound()
    and result.items() == left.items()[..start] + middle.items() + right.items()[end..]
  decreases (
    start + middle.size() + (right.size() - end),
    if left.height() > 0 or middle.height() > 0 or right.height() > 0 { 11 } else { 0 },
  )

  if left.height() > 0 or middle.height() > 0 or right.height() > 0 {
    return Tree.join(Tree.join(left.slice(0, start), middle), right.slice(end, right.size()))
  }

  Tree.gathered(left, start, middle, right, end)
}

// The same, for trees that are no more than leaves.
fn Tree.gathered(left: Tree<T>, start: Int, middle: Tree<T>, right: Tree<T>, end: Int) -> Tree<T> {
  proved require left is not :branch(_), middle is not :branch(_), right is not :branch(_)
  proved require 0 <= start <= left.size(), 0 <= end <= right.size()
  proved require start + middle.size() + (right.size() - end) <= Int.max_value()
  claim result.is_sound() and result.height() <= 1
  claim result.items() == left.items()[..start] + middle.items() + right.items()[end..]

  var runs = Flat<T> {}
  runs.add_tree(left, 0, start)
  runs.add_tree(middle, 0, middle.size())
  runs.add_tree(right, end, right.size())
  runs.into_tree()
}
