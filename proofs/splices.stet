// Facts about cutting a range out of a tree, and putting something in its place.

part of runlist

spec fn spliced<T: Exact>(items: [T], start: Int, end: Int, middle: [T]) -> [T] {
  require 0 <= start <= end <= items.size

  items[..start] + middle + items[end..]
}

spec fn Middle.items(self) -> [T] {
  match self {
    :nothing => []
    :run(value, count) => repeated(value, count)
    :tree(tree) => tree.items()
  }
}

spec fn Middle.is_sound(self) -> Bool {
  match self {
    :nothing => true
    :run(_, count) => count > 0
    :tree(tree) => tree.is_sound()
  }
}

spec fn Tree.can_splice(self, start: Int, end: Int, middle: Middle<T>) -> Bool {
  @is_sound()
    and middle.is_sound()
    and 0 <= start <= end <= @size()
    and @size() - (end - start) + middle.items().size <= Int.max_value()
}

// Why splicing ends. It calls `join`, which splices again, but no call is given more items than its
// caller, and one that's given as many has a lower rank. `bridged` has 11 and `join` has 10. That
// only adds a run at the end of the one tree, which never needs another join, or splices the other.
// A full leaf becomes a branch, so it ranks above one.
spec fn Tree.splice_rank(self, start: Int, middle: Middle<T>) -> Int {
  (if start == @size() and middle is not :tree(_) { 2 } else { 22 })
    + if self is :branch(_) { 0 } else { 2 }
}

// Whether the children from `first` to `last` hold a range, and the item on each side of it.
spec fn Tree.has_range_in(self, first: Int, last: Int, start: Int, end: Int) -> Bool {
  self is :branch(node)
    and first <= last
    and node.is_child_at(first, start - 1)
    and node.is_child_at(last, end)
}

// The children from `first` up to `last` hold the items between their bounds.
proof fn Tree.has_children(self, node: Branch<T>, first: Int, last: Int) {
  require @is_sound(),
    self is :branch(own) and identical(own.value, node),
    0 <= first <= last <= node.children.size

  spec children = node.children[first..last]
  claim fit_under(children, node.height) and stand_apart(children)
  claim is_part(@items(), node.bounds[first], items_of(children))
  claim total_of(children).size == items_of(children).size == node.bounds[last] - node.bounds[first]

  node.divides(first)
  node.divides(last)
  apart_in_parts(node.children, first)
  apart_in_parts(node.children, last)
  sizes_add_up(children)
  trees_in_parts(node.children[..last], first)
}

proof fn Tree.child_is_smaller(self, node: Branch<T>, at: Int) {
  require @is_sound(),
    self is :branch(own) and identical(own.value, node),
    0 <= at < node.children.size
  claim node.children[at].size() < @size()
  claim never_falls(node.bounds) and node.bounds[node.children.size] == @size()

  bounds_add_up(node.bounds, node.children)
}

// A piece that's made from the children that hold a range can go in their place. It begins and ends
// as they did, so it can't merge with the children around it.
proof fn Tree.splices_children(
  self,
  node: Branch<T>,
  first: Int,
  last: Int,
  start: Int,
  end: Int,
  middle: [T],
  piece: [T],
) {
  require @is_sound(), self is :branch(own) and identical(own.value, node)
  require 0 <= start <= end <= @size(), @has_range_in(first, last, start, end)
  require node.bounds[first] <= start <= node.bounds[first + 1],
    node.bounds[last] <= end <= node.bounds[last + 1]
  require piece
    == node.children[first].items()[..start - node.bounds[first]]
      + middle
      + node.children[last].items()[end - node.bounds[last]..]

  spec earlier = items_of(node.children[..first])
  spec later = items_of(node.children[last + 1..])
  claim stand_apart(node.children[..first]) and stand_apart(node.children[last + 1..])
  claim stay_apart(earlier, piece + later) and stay_apart(piece, later)
  claim earlier + piece + later == spliced(@items(), start, end, middle)

  @has_child(node, first)
  @has_child(node, last)
  node.divides(first)
  node.divides(last + 1)
  prove piece == @items()[node.bounds[first]..start] + middle + @items()[end..node.bounds[last + 1]]
}

proof fn Branch.replaces_child(self, at: Int, child: Tree<T>, after: [Tree<T>]) {
  require 0 <= at < @children.size, are_sound(@children), child.is_sound()
  require identical(after, @children.with_item_at(at, child))
  claim are_sound(after) and identical(after, @children[..at] + [child] + @children[at + 1..])
  claim is_change(
    total_of(@children),
    @children[at].summary().totals(),
    child.summary().totals(),
    total_of(after),
  )
  claim items_of(after) == items_of(@children[..at]) + child.items() + items_of(@children[at + 1..])
  claim items_of([child]) == child.items()

  prove identical(@children[at..at + 1], [@children[at]])

  totals_with(@children, at, at + 1, [child])
  trees_in_three(@children[..at], [child], @children[at + 1..])
}
