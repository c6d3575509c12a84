// Cutting trees and putting them together. Each function takes O(log r).

part of runlist

// The items from `start` up to `end`.
fn Tree.slice(self, start: Int, end: Int) -> Tree<T> {
  if start == end { return :empty }
  if end - start == @size() { return self }

  :branch(node) = self else {
    var runs = Flat<T> {}
    runs.add_tree(self, start, end)
    return runs.into_tree()
  }

  (first, last) = (node.child_at(start), node.child_at(end - 1))
  (left, right) = (node.children[first], node.children[last])
  (left_start, right_end) = (start - node.bounds[first], end - node.bounds[last])
  left.prefetch()
  if first == last { return left.slice(left_start, right_end) }

  right.prefetch()
  if node.height == 1 and last == first + 1 {
    var runs = Flat<T> {}
    runs.add_tree(left, left_start, left.size())
    runs.add_tree(right, 0, right_end)
    return runs.into_tree()
  }

  between = Branch.of(node.height, copy node.children[first + 1..last]).into_tree()
  Tree.concat(Tree.concat(left.slice(left_start, left.size()), between), right.slice(0, right_end))
}

// Adds the items from `start` up to `end` of a tree that's no more than a leaf.
fn Flat.add_tree(edit self, tree: Tree<T>, start: Int, end: Int) {
  require tree is not :branch(_)

  if tree is :leaf(leaf) { @add_part(leaf, start, end) }
}

// Puts one tree after another, and merges the runs that meet if they hold equal values.
fn Tree.join(take left: Tree<T>, take right: Tree<T>) -> Tree<T> {
  size = left.size()
  if left is :empty or right is :empty or left.item(size - 1) != right.item(0) {
    return Tree.concat(left, right)
  }

  moved = right.run_at(0).end
  left.splice(size, size, :run(right.item(0), moved))
  right.splice(0, moved, :nothing)
  Tree.concat(left, right)
}

// The items of `left` before `start`, then `middle`, and then the items of `right` from `end` on.
fn Tree.bridged(
  left: Tree<T>,
  start: Int,
  take middle: Tree<T>,
  right: Tree<T>,
  end: Int,
) -> Tree<T> {
  if left.height() > 0 or middle.height() > 0 or right.height() > 0 {
    return Tree.join(Tree.join(left.slice(0, start), middle), right.slice(end, right.size()))
  }

  var runs = Flat<T> {}
  runs.add_tree(left, 0, start)
  runs.add_tree(middle, 0, middle.size())
  runs.add_tree(right, end, right.size())
  runs.into_tree()
}

// What an edit puts in place of a range. Most put in one run or none, and need no tree for that.
type Middle<T: Owned + Equal + Copy> = nothing | run(T, Int) | tree(Tree<T>)

fn Middle.filled(count: Int, take value: T) -> Middle<T> {
  if count == 0 { :nothing } else { :run(value, count) }
}

fn Middle.into_tree(take self) -> Tree<T> {
  match take self {
    :nothing => :empty
    :run(value, count) => Flat { values: [value], starts: [0], end: count }.into_tree()
    :tree(tree) => tree
  }
}

// Puts `middle` in place of the items from `start` up to `end`.
fn Tree.splice(edit self, start: Int, end: Int, take middle: Middle<T>) {
  if self is :branch(node) {
    // An edit only touches the children that hold the range and the item on each side of it. Their
    // first and last items then stay as they are, so no run can need merging with one outside them.
    first = node.child_at(start - 1)
    node.children[first].prefetch()
    if end < node.bounds[first + 1] or first == node.children.size - 1 {
      @splice_in_child(first, start, end, middle)
    } else {
      last = node.child_at(end)
      node.children[last].prefetch()
      @splice_across(first, last, start, end, middle.into_tree())
    }
  } else {
    @splice_leaf(start, end, middle)
  }
}

inline fn Tree.splice_in_child(edit self, at: Int, start: Int, end: Int, take middle: Middle<T>) {
  var node = @take_branch()
  offset = node.bounds[at]
  edit child = node.children[at]
  before = child.summary()
  child.splice(start - offset, end - offset, middle)
  after = child.summary()
  fits = child.height() == node.height - 1 and not child.is_underfull()

  shift = after.size - before.size
  if shift != 0 { shift_all(edit node.bounds[at + 1..], shift) }
  node.update_summary(before, after)
  if fits {
    self = :branch(Frozen.of(node))
  } else {
    piece = node.remove(at, at + 1).remove(0)
    self = node.with_inserted(at, piece)
  }
}

fn Tree.splice_across(
  edit self,
  first: Int,
  last: Int,
  start: Int,
  end: Int,
  take middle: Tree<T>,
) {
  var node = @take_branch()
  (left_start, right_end) = (start - node.bounds[first], end - node.bounds[last])
  removed = node.remove(first, last + 1)
  piece = Tree.bridged(removed[0], left_start, middle, removed[last - first], right_end)
  self = node.with_inserted(first, piece)
}

inline fn Tree.take_branch(edit self) -> Branch<T> {
  :branch(node) = replace(edit self, :empty) else panic("it's a branch")
  node.into_owned()
}

inline fn Tree.splice_leaf(edit self, start: Int, end: Int, take middle: Middle<T>) {
  count = if middle is :run(_, length) { length } else { 0 }
  is_simple = middle is not :tree(_)
    and self is :leaf(leaf)
    and 0 < leaf.summary.size - (end - start) + count <= leaf.bounds.max_size()

  if not is_simple {
    self = Tree.bridged(self, start, middle.into_tree(), self, end)
    return
  }

  var owned = @take_leaf()
  if owned.is_full() {
    self = owned.halved()
    return @splice(start, end, middle)
  }

  if take middle is :run(value, _) {
    owned.fill(start, end, value, count)
  } else {
    owned.remove(start, end)
  }

  self = :leaf(Frozen.of(owned))
}

inline fn Tree.take_leaf(edit self) -> Leaf<T> {
  :leaf(leaf) = replace(edit self, :empty) else panic("it's a leaf")
  leaf.into_owned()
}
