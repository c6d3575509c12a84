// Replacing a range of a tree, which is what every edit does. It takes O(log r).

part of runlist

// What an edit puts in place of a range. Most put in one run or none, and need no tree for that.
type Middle<T: Owned + Equal + Copy> = nothing | run(T, Int) | tree(Tree<T>)

fn Middle.filled(count: Int, take value: T) -> Middle<T> {
  proved require count >= 0
  claim result.is_sound() and result.items() == repeated(value, count)

  if count == 0 { :nothing } else { :run(value, count) }
}

fn Middle.into_tree(take self) -> Tree<T> {
  proved require @is_sound()
  claim result.is_sound() and result.items() == @items()
  claim self is :tree(_) or result.height() == 0

  match take self {
    :nothing => :empty
    :run(value, count) => Flat.filled(count, value).into_leaf()
    :tree(tree) => tree
  }
}

// Puts `middle` in place of the items from `start` up to `end`.
fn Tree.splice(edit self, start: Int, end: Int, take middle: Middle<T>) {
  proved require @can_splice(start, end, middle)
  claim @is_sound() and @items() == spliced((old self).items(), start, end, middle.items())
  decreases (@size() + middle.items().size, @splice_rank(start, middle))

  if self is :branch(node) {
    // An edit only touches the children that hold the range and the item on each side of it. Their
    // first and last items then stay as they are, so no run can need merging with one outside them.
    first = node.child_at(start - 1)
    proof bounds_add_up(node.bounds, node.children)
    node.children[first].prefetch()
    if end < node.bounds[first + 1] or first == node.children.size - 1 {
      @splice_in_child(first, start, end, middle)
    } else {
      last = node.child_at(end)
      node.children[last].prefetch()
      @splice_across(first, last, start, end, middle.into_tree())
    }
  } else {
    @splice_leaf(start, end, middle)
  }
}

// Edits one child, which nearly always comes back fit to stay where it was.
inline fn Tree.splice_in_child(edit self, at: Int, start: Int, end: Int, take middle: Middle<T>) {
  proved require @can_splice(start, end, middle), @has_range_in(at, at, start, end)
  claim @is_sound() and @items() == spliced((old self).items(), start, end, middle.items())
  decreases (@size() + middle.items().size, 1)

  spec whole = self
  spec added = middle.items()
  var node = @take_branch()
  spec original = node
  proof {
    whole.has_child(node, at)
    whole.child_is_smaller(node, at)
  }

  offset = node.bounds[at]
  edit child = node.children[at]
  before = child.summary()
  child.splice(start - offset, end - offset, middle)
  after = child.summary()
  fits = child.height() == node.height - 1 and not child.is_underfull()

  spec edited = child
  proof {
    whole.splices_children(original, at, at, start, end, added, edited.items())
    original.replaces_child(at, edited, node.children)
  }

  shift = after.size - before.size
  if shift != 0 { shift_all(edit node.bounds[at + 1..], shift) }
  prove are_bounds(node.bounds, node.children)
  node.update_summary(before, after)
  if fits {
    proof apart_in_three(
      original.children[..at],
      [edited],
      original.children[at + 1..],
      node.height,
    )
    self = :branch(Frozen.of(node))
  } else {
    piece = node.remove(at, at + 1).remove(0)
    proof row_without(original.children, at, at + 1, node.children, node.height)
    self = node.with_inserted(at, piece)
  }
}

// Replaces the children from `first` to `last`, which the range begins and ends in.
fn Tree.splice_across(
  edit self,
  first: Int,
  last: Int,
  start: Int,
  end: Int,
  take middle: Tree<T>,
) {
  proved require @can_splice(start, end, :tree(middle)),
    @has_range_in(first, last, start, end),
    first < last
  claim @is_sound() and @items() == spliced((old self).items(), start, end, middle.items())
  decreases (@size() + middle.size(), 21)

  spec whole = self
  spec added = middle.items()
  var node = @take_branch()
  spec original = node
  proof {
    bounds_add_up(node.bounds, node.children)
    whole.has_child(node, first)
    whole.has_child(node, last)
  }

  (left_start, right_end) = (start - node.bounds[first], end - node.bounds[last])
  removed = node.remove(first, last + 1)
  piece = Tree.bridged(removed[0], left_start, middle, removed[last - first], right_end)
  proof {
    whole.splices_children(original, first, last, start, end, added, piece.items())
    row_without(original.children, first, last + 1, node.children, node.height)
  }

  self = node.with_inserted(first, piece)
}

// Edits a leaf in place if it can, and otherwise builds a new tree from its runs.
inline fn Tree.splice_leaf(edit self, start: Int, end: Int, take middle: Middle<T>) {
  proved require @can_splice(start, end, middle), self is not :branch(_)
  claim @is_sound() and @items() == spliced((old self).items(), start, end, middle.items())
  decreases (@size() + middle.items().size, @splice_rank(start, middle) - 1)

  count = if middle is :run(_, length) { length } else { 0 }
  is_simple = middle is not :tree(_)
    and self is :leaf(leaf)
    and 0 < leaf.summary.size - (end - start) + count <= leaf.bounds.max_size()

  if not is_simple {
    self = Tree.bridged(self, start, middle.into_tree(), self, end)
    return
  }

  var owned = @take_leaf()
  if owned.is_full() {
    self = owned.halved()
    return @splice(start, end, middle)
  }

  if take middle is :run(value, _) {
    owned.fill(start, end, value, count)
  } else {
    owned.remove(start, end)
  }

  self = :leaf(Frozen.of(owned))
}

// These two take a node out of the tree to be edited, and copy it only if another tree shares it.
inline fn Tree.take_branch(edit self) -> Branch<T> {
  proved require self is :branch(_)
  claim old self is :branch(node) and identical(result, node.value)

  :branch(node) = replace(edit self, :empty) else panic("the caller found a branch")
  node.into_owned()
}

inline fn Tree.take_leaf(edit self) -> Leaf<T> {
  proved require self is :leaf(_)
  claim old self is :leaf(leaf) and identical(result, leaf.value)

  :leaf(leaf) = replace(edit self, :empty) else panic("the caller found a leaf")
  leaf.into_owned()
}
