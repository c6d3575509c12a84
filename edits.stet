// Cutting trees and putting them together. Each function takes O(log r).

part of runlist

// Puts one tree after another, and keeps the result balanced as an AVL tree is. The runs that meet
// have to hold different values.
fn Tree.concat(take left: Tree<T>, take right: Tree<T>) -> Tree<T> {
  spec taller = max((old left).height(), (old right).height())
  claim result.items() == (old left).items() + (old right).items()
  claim if (old left).can_precede(old right) {
    result.is_sound() and taller <= result.height() <= taller + 1
  }

  if left is :empty { return right }
  if right is :empty { return left }

  if left is :branch(node) and node.height - right.height() > 1 {
    Tree.rebalanced(node.left, Tree.concat(node.right, right))
  } else if right is :branch(node) and node.height - left.height() > 1 {
    Tree.rebalanced(Tree.concat(left, node.left), node.right)
  } else {
    Tree.parent_of(left, right)
  }
}

// Makes a parent for two trees whose heights may differ by 2, with a rotation if they do.
fn Tree.rebalanced(take left: Tree<T>, take right: Tree<T>) -> Tree<T> {
  require left is not :empty and right is not :empty

  spec taller = max((old left).height(), (old right).height())
  spec gap = ((old left).height() - (old right).height()).abs()
  claim result.items() == (old left).items() + (old right).items()
  claim if (old left).can_precede(old right) and gap <= 2 {
    result.is_sound() and taller <= result.height() <= taller + 1
  }

  claim if gap <= 1 { result.height() == taller + 1 }

  if left is :branch(node) and node.height - right.height() > 1 {
    if node.right is :branch(inner) and inner.height > node.left.height() {
      Tree.parent_of(Tree.parent_of(node.left, inner.left), Tree.parent_of(inner.right, right))
    } else {
      Tree.parent_of(node.left, Tree.parent_of(node.right, right))
    }
  } else if right is :branch(node) and node.height - left.height() > 1 {
    if node.left is :branch(inner) and inner.height > node.right.height() {
      Tree.parent_of(Tree.parent_of(left, inner.left), Tree.parent_of(inner.right, node.right))
    } else {
      Tree.parent_of(Tree.parent_of(left, node.left), node.right)
    }
  } else {
    Tree.parent_of(left, right)
  }
}

// The items before a position.
fn Tree.before(self, end: Int) -> Tree<T> {
  require 0 <= end <= @size()
  claim result.items() == @items()[..end]
  claim if @is_sound() { result.is_sound() }

  if end == @size() { return self }
  match self {
    :leaf(shared, _) if end > 0 => :leaf(shared, end)
    :empty | :leaf(_, _) => :empty
    :branch(node) if end <= node.left.size() => node.left.before(end)
    :branch(node) => Tree.concat(node.left, node.right.before(end - node.left.size()))
  }
}

// The items from a position on.
fn Tree.after(self, start: Int) -> Tree<T> {
  require 0 <= start <= @size()
  claim result.items() == @items()[start..]
  claim if @is_sound() { result.is_sound() }

  if start == 0 { return self }
  match self {
    :leaf(shared, count) if start < count => :leaf(shared, count - start)
    :empty | :leaf(_, _) => :empty
    :branch(node) if start >= node.left.size() => node.right.after(start - node.left.size())
    :branch(node) => Tree.concat(node.left.after(start), node.right)
  }
}

// Puts one tree after another, and merges the runs that meet if they hold equal values.
fn Tree.join(take left: Tree<T>, take right: Tree<T>) -> Tree<T> {
  claim result.items() == (old left).items() + (old right).items()
  claim if (old left).is_sound() and (old right).is_sound() { result.is_sound() }

  if left is :empty or right is :empty or left.item(left.size() - 1) != right.item(0) {
    return Tree.concat(left, right)
  }

  (_, moved) = right.run_around(0)
  Tree.concat(left.lengthened(moved), right.after(moved))
}

// The same tree, with more items in its last run.
fn Tree.lengthened(self, extra: Count) -> Tree<T> {
  require self is not :empty
  claim result.items() == @items() + repeated(@items()[@size() - 1], extra)
  claim result.height() == @height()
  claim if @is_sound() { result.is_sound() }

  match self {
    :empty => panic("an empty tree has no last run")
    :leaf(shared, count) => :leaf(shared, count + extra)
    :branch(node) => Tree.parent_of(node.left, node.right.lengthened(extra))
  }
}

// The same tree, with `middle` in place of the items from `start` up to `end`.
fn Tree.spliced(self, start: Int, end: Int, take middle: Tree<T>) -> Tree<T> {
  require 0 <= start <= end <= @size()
  claim result.items() == @items()[..start] + (old middle).items() + @items()[end..]
  claim if @is_sound() and (old middle).is_sound() { result.is_sound() }

  // Most edits are small, so only the lowest subtree that holds the range is cut apart. The
  // comparisons are strict so that the two items where the children meet stay as they are, and
  // nothing can need merging on the way back up.
  if self is :branch(node) {
    seam = node.left.size()
    if end < seam {
      return Tree.concat(node.left.spliced(start, end, middle), node.right)
    }

    if start > seam {
      return Tree.concat(node.left, node.right.spliced(start - seam, end - seam, middle))
    }
  }

  Tree.join(Tree.join(@before(start), middle), @after(end))
}
