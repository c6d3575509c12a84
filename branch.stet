// Changing a branch's children, and keeping the tree balanced.

part of runlist

fn Branch.of(height: Int, take children: List<Tree<T>>) -> Branch<T> {
  var node = Branch<T> { height }
  node.insert(0, children)
  node
}

simd fn shift_all(edit positions: [Int], shift: Int) {
  for edit position in positions { position += shift }
}

// Adds children of the right height, before the one with the number `at`.
fn Branch.insert(edit self, at: Int, take added: List<Tree<T>>) {
  start = @bounds[at]
  var starts = List<Int>(), total = Summary {}
  starts.reserve(added.size)
  for child in added {
    starts.push(start + total.size)
    total = total.plus(child.summary())
  }

  shift_all(edit @bounds[at..], total.size)
  @bounds.replace_range(at, at, starts)
  @children.replace_range(at, at, added)
  @summary = @summary.plus(total)
}

// Removes the children from `first` up to `last`, and returns them.
fn Branch.remove(edit self, first: Int, last: Int) -> ignorable List<Tree<T>> {
  removed = List.filled_by(last - first, at => replace(edit @children[first + at], :empty))
  var total = Summary {}
  for child in removed { total = total.plus(child.summary()) }

  @children.remove_range(first, last)
  @bounds.remove_range(first, last)
  shift_all(edit @bounds[first..], -total.size)
  @update_summary(total, Summary {})
  removed
}

// Corrects the summary, once the runs that `removed` describes have been replaced.
inline fn Branch.update_summary(edit self, removed: Summary, added: Summary) {
  before = @summary
  @summary = Summary {
    size: before.size - removed.size + added.size,
    run_count: before.run_count - removed.run_count + added.run_count,
    shortest: min(before.shortest, added.shortest),
    longest: max(before.longest, added.longest),
  }

  lost_shortest = (removed.shortest == before.shortest) & (added.shortest > before.shortest)
  lost_longest = (removed.longest == before.longest) & (added.longest < before.longest)
  if lost_shortest | lost_longest { @find_extremes() }
}

// Tightens the summary's shortest and longest lengths, which may be those of runs that have gone.
// Reading a child is likely to miss the cache, so this stops once it has seen both lengths.
fn Branch.find_extremes(edit self) {
  var seen = Summary {}
  for child in @children {
    seen = seen.plus(child.summary())
    if seen.shortest == @summary.shortest and seen.longest == @summary.longest { return }
  }

  @summary = seen
}

// Makes a tree of a branch that may have too many children, or fewer than two.
fn Branch.into_tree(take self) -> Tree<T> {
  count = @children.size
  if count < 2 { return @children.pop() else :empty }
  if count <= max_children { return :branch(Frozen.of(self)) }

  height = @height
  later = Branch.of(height, @remove(count / 2, count))
  @children.shrink_to_fit()
  @bounds.shrink_to_fit()

  // allow(may-not-terminate): each half has fewer children, and their parent has only two.
  Branch.of(height + 1, [@into_tree(), later.into_tree()]).into_tree()
}

// Puts a tree of any height before the child with the number `at`. The runs that meet have to hold
// different values.
fn Branch.with_inserted(take self, at: Int, take piece: Tree<T>) -> Tree<T> {
  if piece is :empty { return @into_tree() }
  if @children.is_empty() { return piece }

  if piece.height() > @height {
    later = Branch.of(@height, @remove(at, @children.size))

    // allow(may-not-terminate): the calls that cut, join and edit trees lead back here, but they
    // work their way down to the leaves, so they nest only a few deep for each level.
    return Tree.concat(Tree.concat(@into_tree(), piece), later.into_tree())
  }

  if piece.height() == @height {
    :branch(node) = take piece else panic("only a branch is as tall as a branch")
    @insert(at, node.into_owned().children)
  } else if piece.height() == @height - 1 and not piece.is_underfull() {
    @insert(at, [piece])
  } else if at > 0 {
    // The piece is too small to be a child, so it's put together with a neighbor first.
    earlier = @remove(at - 1, at).remove(0)
    return @with_inserted(at - 1, Tree.concat(earlier, piece))
  } else {
    later = @remove(0, 1).remove(0)
    return @with_inserted(0, Tree.concat(piece, later))
  }

  @into_tree()
}

// Puts one tree after another. The runs that meet have to hold different values.
fn Tree.concat(take left: Tree<T>, take right: Tree<T>) -> Tree<T> {
  if left is :empty { return right }
  if right is :empty { return left }

  if left.height() < right.height() {
    :branch(node) = take right else panic("only a branch is taller than a leaf")
    node.into_owned().with_inserted(0, left)
  } else if left.height() > 0 {
    :branch(node) = take left else panic("only a branch is taller than a leaf")
    count = node.children.size
    node.into_owned().with_inserted(count, right)
  } else if left.is_underfull() or right.is_underfull() {
    Tree.bridged(left, left.size(), :empty, right, 0)
  } else {
    Branch.of(1, [left, right]).into_tree()
  }
}
