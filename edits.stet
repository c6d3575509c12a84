// Cutting trees and putting them together. Each function takes O(log r).

part of runlist

// Puts one tree after another, and keeps the result balanced as an AVL tree is. The runs that meet
// have to hold different values.
fn Tree.concat(take left: Tree<T>, take right: Tree<T>) -> Tree<T> {
  if left is :empty { return right }
  if right is :empty { return left }

  if left is :branch(node) and node.height - right.height() > 1 {
    Tree.rebalanced(node.left, Tree.concat(node.right, right))
  } else if right is :branch(node) and node.height - left.height() > 1 {
    Tree.rebalanced(Tree.concat(left, node.left), node.right)
  } else {
    Tree.parent_of(left, right)
  }
}

// Makes a parent for two trees whose heights may differ by 2, with a rotation if they do.
fn Tree.rebalanced(take left: Tree<T>, take right: Tree<T>) -> Tree<T> {
  if left is :branch(node) and node.height - right.height() > 1 {
    if node.right is :branch(inner) and inner.height > node.left.height() {
      Tree.parent_of(Tree.parent_of(node.left, inner.left), Tree.parent_of(inner.right, right))
    } else {
      Tree.parent_of(node.left, Tree.parent_of(node.right, right))
    }
  } else if right is :branch(node) and node.height - left.height() > 1 {
    if node.left is :branch(inner) and inner.height > node.right.height() {
      Tree.parent_of(Tree.parent_of(left, inner.left), Tree.parent_of(inner.right, node.right))
    } else {
      Tree.parent_of(Tree.parent_of(left, node.left), node.right)
    }
  } else {
    Tree.parent_of(left, right)
  }
}

// The items before a position.
fn Tree.before(self, end: Int) -> Tree<T> {
  require 0 <= end <= @size()

  if end == @size() { return self }
  match self {
    :leaf(shared, _) if end > 0 => :leaf(shared, end)
    :empty | :leaf(_, _) => :empty
    :branch(node) if end <= node.left.size() => node.left.before(end)
    :branch(node) => Tree.concat(node.left, node.right.before(end - node.left.size()))
  }
}

// The items from a position on.
fn Tree.after(self, start: Int) -> Tree<T> {
  require 0 <= start <= @size()

  if start == 0 { return self }
  match self {
    :leaf(shared, count) if start < count => :leaf(shared, count - start)
    :empty | :leaf(_, _) => :empty
    :branch(node) if start >= node.left.size() => node.right.after(start - node.left.size())
    :branch(node) => Tree.concat(node.left.after(start), node.right)
  }
}
