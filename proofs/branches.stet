// Facts about a branch whose children are being changed.

part of runlist

// A branch that's being edited may have any number of children, whose runs might merge.
spec fn Branch.is_row(self) -> Bool {
  @height > 0 and @is_tallied() and fit_under(@children, @height)
}

spec fn Tree.can_precede(self, other: Tree<T>) -> Bool {
  @is_sound()
    and other.is_sound()
    and stay_apart(@items(), other.items())
    and @size() + other.size() <= Int.max_value()
}

// Whether a branch with this height can take the tree as a child, or take its children.
spec fn Tree.is_ready_for(self, height: Int) -> Bool { @height() == height or @fits_under(height) }

// Whether `after` can be what's left of `before`, once the runs in `removed` have been replaced.
spec fn is_change(before: Totals, removed: Totals, added: Totals, after: Totals) -> Bool {
  after.size == before.size - removed.size + added.size
    and after.run_count == before.run_count - removed.run_count + added.run_count
    and 0 <= removed.size <= before.size
    and 0 <= removed.run_count <= before.run_count
    and min(before.shortest, added.shortest) <= after.shortest <= added.shortest
    and max(before.longest, added.longest) >= after.longest >= added.longest
    and (removed.shortest == before.shortest or after.shortest <= before.shortest)
    and (removed.longest == before.longest or after.longest >= before.longest)
}

proof fn pair_adds_up<T: Owned + Equal + Copy>(left: Tree<T>, right: Tree<T>) {
  claim items_of([left, right]) == left.items() + right.items()
  claim total_of([left, right]).size == left.size() + right.size()
}

proof fn first_are_fewer<T: Owned + Equal + Copy>(trees: [Tree<T>], count: Int) {
  require are_sound(trees), 0 <= count <= trees.size

  spec first = total_of(trees[..count])
  claim 0 <= first.run_count <= first.size <= total_of(trees).size
  claim first.shortest >= total_of(trees).shortest and first.longest <= total_of(trees).longest
}

proof fn trees_in_three<T: Owned + Equal + Copy>(
  earlier: [Tree<T>],
  middle: [Tree<T>],
  later: [Tree<T>],
) {
  spec all = earlier + middle + later
  claim items_of(all) == items_of(earlier) + items_of(middle) + items_of(later)
  claim total_of(all) == total_of(earlier).plus(total_of(middle)).plus(total_of(later))

  trees_in_parts(earlier + middle, earlier.size)
}

// What happens to the totals when `added` takes the place of the trees from `first` up to `last`.
proof fn totals_with<T: Owned + Equal + Copy>(
  trees: [Tree<T>],
  first: Int,
  last: Int,
  added: [Tree<T>],
) {
  require are_sound(trees), 0 <= first <= last <= trees.size

  spec after = trees[..first] + added + trees[last..]
  claim is_change(total_of(trees), total_of(trees[first..last]), total_of(added), total_of(after))

  trees_in_three(trees[..first], trees[first..last], trees[last..])
  trees_in_three(trees[..first], added, trees[last..])
  sizes_add_up(trees[..first])
  sizes_add_up(trees[first..last])
  sizes_add_up(trees[last..])
}

proof fn apart_in_three<T: Owned + Equal + Copy>(
  earlier: [Tree<T>],
  middle: [Tree<T>],
  later: [Tree<T>],
  height: Int,
) {
  require fit_under(earlier, height), fit_under(middle, height), fit_under(later, height)

  spec all = earlier + middle + later
  claim fit_under(all, height)
  claim stand_apart(all)
    == (stand_apart(earlier)
      and stand_apart(middle)
      and stand_apart(later)
      and stay_apart(items_of(earlier), items_of(middle) + items_of(later))
      and stay_apart(items_of(middle), items_of(later)))

  rest = middle + later
  apart_in_parts(all, earlier.size)
  apart_in_parts(rest, middle.size)
  trees_in_parts(rest, middle.size)
}

proof fn row_with<T: Owned + Equal + Copy>(
  trees: [Tree<T>],
  at: Int,
  added: [Tree<T>],
  height: Int,
) {
  require 0 <= at <= trees.size, fit_under(trees, height), fit_under(added, height)
  require stand_apart(trees[..at]), stand_apart(added), stand_apart(trees[at..])
  require stay_apart(items_of(trees[..at]), items_of(added) + items_of(trees[at..])),
    stay_apart(items_of(added), items_of(trees[at..]))

  spec after = trees[..at] + added + trees[at..]
  claim fit_under(after, height) and stand_apart(after)
  claim items_of(after) == items_of(trees[..at]) + items_of(added) + items_of(trees[at..])

  apart_in_three(trees[..at], added, trees[at..], height)
  trees_in_three(trees[..at], added, trees[at..])
}

proof fn row_without<T: Owned + Equal + Copy>(
  trees: [Tree<T>],
  first: Int,
  last: Int,
  rest: [Tree<T>],
  height: Int,
) {
  require 0 <= first <= last <= trees.size,
    fit_under(trees, height),
    identical(rest, trees[..first] + trees[last..])
  claim fit_under(rest, height)
    and identical(rest[..first], trees[..first])
    and identical(rest[first..], trees[last..])
  claim total_of(rest).size == items_of(trees[..first]).size + items_of(trees[last..]).size

  sizes_add_up(rest)
  trees_in_parts(rest, first)
}

proof fn first_apart<T: Owned + Equal + Copy>(trees: [Tree<T>], height: Int) {
  require trees.size > 0, fit_under(trees, height), stand_apart(trees)
  claim items_of(trees) == trees[0].items() + items_of(trees[1..])
  claim stand_apart(trees[1..]) and stay_apart(trees[0].items(), items_of(trees[1..]))

  apart_in_parts(trees, 1)
}

proof fn last_apart<T: Owned + Equal + Copy>(trees: [Tree<T>], height: Int) {
  require trees.size > 0, fit_under(trees, height), stand_apart(trees)

  spec earlier = trees[..trees.size - 1]
  spec last = trees[trees.size - 1]
  claim items_of(trees) == items_of(earlier) + last.items()
  claim stand_apart(earlier) and stay_apart(items_of(earlier), last.items())
}

// Each level at least doubles the runs.
proof fn Tree.is_shallow(self) {
  require @is_sound()
  claim 0 <= @height() < 63 and 1 << @height() <= max(@summary().run_count, 1)

  if self is :branch(node) {
    node.children[0].is_shallow()
    node.children[1].is_shallow()
    trees_in_parts(node.children, 2)
    sizes_add_up(node.children[2..])
    prove total_of(node.children[..2]).run_count
      == node.children[0].summary().run_count + node.children[1].summary().run_count
  }
}
