// Changing a branch's children, and keeping the tree balanced.

part of runlist

fn Branch.of(height: Int, take children: List<Tree<T>>) -> Branch<T> {
  proved require are_sound(children), total_of(children).size <= Int.max_value()
  claim result.height == height and identical(result.children, children) and result.is_tallied()

  var node = Branch<T> { height }
  node.insert(0, children)
  node
}

simd fn shift_all(edit positions: [Int], shift: Int) {
  proved require every position in positions { 0 <= position + shift <= Int.max_value() }
  claim every at in 0..positions.size { positions[at] == (old positions)[at] + shift }

  for edit position in positions { position += shift }
}

// Adds children of the right height, before the one with the number `at`.
fn Branch.insert(edit self, at: Int, take added: List<Tree<T>>) {
  spec before = old @children
  proved require @is_tallied(), are_sound(@children), are_sound(added), 0 <= at <= @children.size
  proved require @summary.size + total_of(added).size <= Int.max_value()
  claim identical(@children, before[..at] + added + before[at..])
  claim @is_tallied() and @height == old @height

  proof {
    bounds_add_up(@bounds, @children)
    sizes_add_up(@children)
    sizes_add_up(added)
    totals_with(before, at, at, added)
  }

  start = @bounds[at]
  var starts = List<Int>(), total = Summary {}
  starts.reserve(added.size)
  for done, child in added {
    invariant total.totals() == total_of(added[..done]) and starts.size == done
    invariant done == 0 or starts[0] == start
    invariant every i in 0..done {
      starts[i] + added[i].size() == if i + 1 < done { starts[i + 1] } else { start + total.size }
    }

    invariant 0 <= total.run_count <= total.size

    proof first_are_fewer(added, done + 1)
    starts.push(start + total.size)
    total = total.plus(child.summary())
  }

  shift_all(edit @bounds[at..], total.size)
  @bounds.replace_range(at, at, starts)
  @children.replace_range(at, at, added)
  @summary = @summary.plus(total)
}

// Removes the children from `first` up to `last`, and returns them.
fn Branch.remove(edit self, first: Int, last: Int) -> ignorable List<Tree<T>> {
  spec before = old @children
  proved require @is_tallied(), are_sound(@children), 0 <= first <= last <= @children.size
  claim identical(result, before[first..last])
    and identical(@children, before[..first] + before[last..])
  claim @is_tallied() and @height == old @height

  proof {
    bounds_add_up(@bounds, @children)
    totals_with(before, first, last, [])
  }

  var removed = List<Tree<T>>(), total = Summary {}
  removed.reserve_exact(last - first)
  for at in first..last {
    invariant @children.size == before.size and identical(removed, before[first..at])

    // Only the children that were taken have been emptied.
    invariant every i in 0..before.size { first <= i < at or identical(@children[i], before[i]) }
    invariant total.totals() == total_of(removed) and total.size == @bounds[at] - @bounds[first]
    invariant 0 <= total.run_count <= total.size

    total = total.plus(@children[at].summary())
    removed.push(replace(edit @children[at], :empty))
  }

  @children.remove_range(first, last)
  @bounds.remove_range(first, last)
  shift_all(edit @bounds[first..], -total.size)
  prove identical(@children, before[..first] + before[last..])

  @update_summary(total, Summary {})
  removed
}

// Corrects the summary, once the runs that `removed` describes have been replaced.
inline fn Branch.update_summary(edit self, removed: Summary, added: Summary) {
  proved require are_sound(@children), total_of(@children).size <= Int.max_value()
  proved require is_change(@summary.totals(), removed.totals(), added.totals(), total_of(@children))
  claim @summary.totals() == total_of(@children)
  claim identical(self, Branch { ..old self, summary: @summary })

  proof sizes_add_up(@children)
  before = @summary
  @summary = Summary {
    size: before.size - removed.size + added.size,
    run_count: before.run_count - removed.run_count + added.run_count,
    shortest: min(before.shortest, added.shortest),
    longest: max(before.longest, added.longest),
  }

  lost_shortest = (removed.shortest == before.shortest) & (added.shortest > before.shortest)
  lost_longest = (removed.longest == before.longest) & (added.longest < before.longest)
  if lost_shortest | lost_longest { @find_extremes() }
}

// Tightens the summary's shortest and longest lengths, which may be those of runs that have gone.
// Reading a child is likely to miss the cache, so this stops once it has seen both lengths.
fn Branch.find_extremes(edit self) {
  spec total = total_of(old @children)
  proved require are_sound(@children),
    @summary.size == total.size,
    @summary.run_count == total.run_count
  proved require @summary.shortest <= total.shortest, @summary.longest >= total.longest
  claim @summary.totals() == total
  claim identical(self, Branch { ..old self, summary: @summary })

  var seen = Summary {}
  for done, child in @children {
    invariant seen.totals() == total_of(@children[..done])

    proof first_are_fewer(@children, done + 1)
    seen = seen.plus(child.summary())
    if seen.shortest == @summary.shortest and seen.longest == @summary.longest { return }
  }

  @summary = seen
}

// Makes a tree of a branch that may have too many children, or fewer than two.
fn Branch.into_tree(take self) -> Tree<T> {
  spec given = (old @children).size
  proved require @is_row(), stand_apart(@children), given <= 2 * max_children
  claim result.is_sound() and result.items() == items_of(@children)
  claim if given < 2 {
    result.height() < @height
  } else {
    result.height() == @height + Int(given > max_children)
  }

  claim if min_children <= given <= max_children { not result.is_underfull() }
  decreases @children.size

  count = @children.size
  if count < 2 { return @children.pop() else :empty }
  if count <= max_children { return :branch(Frozen.of(self)) }

  proof {
    @divides(count / 2)
    apart_in_parts(@children, count / 2)
  }

  height = @height
  later = Branch.of(height, @remove(count / 2, count))
  @children.shrink_to_fit()
  @bounds.shrink_to_fit()
  Tree.parent_of(@into_tree(), later.into_tree())
}

// Makes a branch of two trees of the same height, which are fit to be its children.
fn Tree.parent_of(take left: Tree<T>, take right: Tree<T>) -> Tree<T> {
  proved require left.can_precede(right), fit_under([left, right], left.height() + 1)
  claim result.is_sound() and result.items() == left.items() + right.items()
  claim result.height() == left.height() + 1

  proof {
    left.is_shallow()
    pair_adds_up(left, right)
  }

  :branch(Frozen.of(Branch.of(left.height() + 1, [left, right])))
}

// Puts a tree of any height before the child with the number `at`. The runs that meet have to hold
// different values.
fn Branch.with_inserted(take self, at: Int, take piece: Tree<T>) -> Tree<T> {
  spec earlier_items = items_of((old @children)[..at])
  spec later_items = items_of((old @children)[at..])
  proved require @is_row(), 0 <= at <= @children.size <= max_children, piece.is_sound()
  proved require stand_apart(@children[..at]), stand_apart(@children[at..])
  proved require stay_apart(earlier_items, piece.items() + later_items),
    stay_apart(piece.items(), later_items)
  proved require @summary.size + piece.size() <= Int.max_value()
  claim result.is_sound() and result.items() == earlier_items + piece.items() + later_items
  claim if piece.height() <= @height and @children.size + Int(piece.is_ready_for(@height)) >= 2 {
    @height <= result.height() <= @height + 1
  }

  claim if piece.height() <= @height and result.height() == @height and result.is_underfull() {
    @children.size + Int(piece.is_ready_for(@height)) < min_children
      and (piece.height() < @height or piece.is_underfull())
  }

  decreases if piece.height() > @height {
    3 * piece.height() + 6
  } else {
    3 * @height + Int(not piece.is_ready_for(@height))
  }

  spec children = @children
  proof {
    @divides(at)
    apart_in_parts(children, at)
  }

  if piece is :empty { return @into_tree() }
  if @children.is_empty() { return piece }

  if piece.height() > @height {
    proof sizes_add_up(children[at..])
    later = Branch.of(@height, @remove(at, @children.size))
    return Tree.concat(Tree.concat(@into_tree(), piece), later.into_tree())
  }

  if piece.height() == @height {
    :branch(node) = take piece else panic("only a branch is as tall as a branch")
    proof row_with(children, at, node.children, @height)
    @insert(at, node.into_owned().children)
  } else if piece.height() == @height - 1 and not piece.is_underfull() {
    proof row_with(children, at, [piece], @height)

    @insert(at, [piece])
  } else if at > 0 {
    // The piece is too small to be a child, so it's put together with a neighbor first.
    earlier = @remove(at - 1, at).remove(0)
    proof {
      row_without(children, at - 1, at, @children, @height)
      last_apart(children[..at], @height)
    }

    return @with_inserted(at - 1, Tree.concat(earlier, piece))
  } else {
    later = @remove(0, 1).remove(0)
    proof {
      row_without(children, 0, 1, @children, @height)
      first_apart(children, @height)
    }

    return @with_inserted(0, Tree.concat(piece, later))
  }

  @into_tree()
}

// Puts one tree after another. The runs that meet have to hold different values.
fn Tree.concat(take left: Tree<T>, take right: Tree<T>) -> Tree<T> {
  spec taller = max((old left).height(), (old right).height())
  proved require left.can_precede(right)
  claim result.is_sound() and result.items() == left.items() + right.items()
  claim taller <= result.height() <= taller + 1
  claim if left.fits_under(taller + 1) or right.fits_under(taller + 1) {
    result.is_ready_for(taller + 1)
  }

  decreases 3 * max(left.height(), right.height()) + 2

  if left is :empty { return right }
  if right is :empty { return left }

  if left.height() < right.height() {
    :branch(node) = take right else panic("only a branch is taller than a leaf")
    node.into_owned().with_inserted(0, left)
  } else if left.height() > 0 {
    :branch(node) = take left else panic("only a branch is taller than a leaf")
    count = node.children.size
    node.into_owned().with_inserted(count, right)
  } else if left.is_underfull() or right.is_underfull() {
    proof count_runs_in_parts(left.items(), right.items())
    Tree.gathered(left, left.size(), :empty, right, 0)
  } else {
    Tree.parent_of(left, right)
  }
}
