// What a tree holds, and what makes it sound.

part of runlist

spec fn Tree.items(self) -> [T] {
  match self {
    :empty => []
    :leaf(leaf) => leaf.items()
    :branch(node) => items_of(node.children)
  }
}

spec fn items_of<T: Owned + Equal + Copy>(trees: [Tree<T>]) -> [T] {
  last = trees.last() else return []
  items_of(trees[..trees.size - 1]) + last.items()
}

// What the summaries of some trees add up to.
spec fn total_of<T: Owned + Equal + Copy>(trees: [Tree<T>]) -> Totals {
  claim result.shortest <= Int.max_value() and result.longest >= 0

  last = trees.last() else return Summary {}.totals()
  total_of(trees[..trees.size - 1]).plus(last.summary().totals())
}

// Every node's bounds and summary are right, no runs could merge, and the tree is balanced. A leaf
// says as much in its own type.
spec fn Tree.is_sound(self) -> Bool {
  :branch(node) = self else return true
  2 <= node.children.size <= max_children
    and node.height > 0
    and node.is_tallied()
    and (every child in node.children { child.is_sound() and child.fits_under(node.height) })
    and stand_apart(node.children)
}

spec fn Tree.fits_under(self, height: Int) -> Bool {
  @height() == height - 1 and not @is_underfull()
}

// The bounds and the summary agree with the children's summaries.
spec fn Branch.is_tallied(self) -> Bool {
  are_bounds(@bounds, @children) and @summary.totals() == total_of(@children)
}

spec fn are_bounds<T: Owned + Equal + Copy>(bounds: [Int], trees: [Tree<T>]) -> Bool {
  bounds.size == trees.size + 1
    and bounds[0] == 0
    and every at in 0..trees.size { bounds[at + 1] == bounds[at] + trees[at].size() }
}

spec fn are_sound<T: Owned + Equal + Copy>(trees: [Tree<T>]) -> Bool {
  every tree in trees { tree.is_sound() }
}

// These could be the children of a branch with this height.
spec fn fit_under<T: Owned + Equal + Copy>(trees: [Tree<T>], height: Int) -> Bool {
  every tree in trees { tree.is_sound() and tree.fits_under(height) }
}

// No tree's last run could merge with the next one's first.
spec fn stand_apart<T: Owned + Equal + Copy>(trees: [Tree<T>]) -> Bool {
  every at in 1..trees.size { stay_apart(trees[at - 1].items(), trees[at].items()) }
}

proof fn trees_in_parts<T: Owned + Equal + Copy>(trees: [Tree<T>], at: Int) {
  require 0 <= at <= trees.size
  claim items_of(trees) == items_of(trees[..at]) + items_of(trees[at..])
  claim total_of(trees) == total_of(trees[..at]).plus(total_of(trees[at..]))

  if at < trees.size { trees_in_parts(trees[..trees.size - 1], at) }
}

// A sound tree's summary is right about its items.
proof fn Tree.is_measured(self) {
  about @is_sound()

  require @is_sound()

  claim @summary().totals() == measured(@items())
  claim (@size() == 0) == (self is :empty)

  if self is :leaf(leaf) { leaf.is_measured() }
  if self is :branch(node) {
    prove every child in node.children {
      child.summary().totals() == measured(child.items()) and child.size() > 0
    } by {
      child.is_measured()
    }

    row_is_measured(node.children)
  }
}

proof fn row_is_measured<T: Owned + Equal + Copy>(trees: [Tree<T>]) {
  require stand_apart(trees)
  require every tree in trees {
    tree.summary().totals() == measured(tree.items()) and tree.size() > 0
  }

  claim total_of(trees) == measured(items_of(trees)) and items_of(trees).size >= trees.size

  if trees.last() is some(last) {
    row_is_measured(trees[..trees.size - 1])
    measured_in_parts(items_of(trees[..trees.size - 1]), last.items())
  }
}

// Sound trees' totals are sensible, even if their runs would merge.
proof fn sizes_add_up<T: Owned + Equal + Copy>(trees: [Tree<T>]) {
  require are_sound(trees)
  claim total_of(trees).size == items_of(trees).size
  claim 0 <= total_of(trees).run_count <= total_of(trees).size

  if trees.size > 0 { sizes_add_up(trees[..trees.size - 1]) }
}

proof fn each_has_an_item<T: Owned + Equal + Copy>(trees: [Tree<T>], height: Int) {
  require fit_under(trees, height)
  claim total_of(trees).size >= trees.size

  if trees.size > 0 { each_has_an_item(trees[..trees.size - 1], height) }
}

proof fn bounds_add_up<T: Owned + Equal + Copy>(bounds: [Int], trees: [Tree<T>]) {
  require are_bounds(bounds, trees), are_sound(trees)
  claim never_falls(bounds) and bounds[trees.size] == total_of(trees).size

  if trees.size > 0 { bounds_add_up(bounds[..trees.size], trees[..trees.size - 1]) }
}

// A bound is where the items of the children before it end.
proof fn Branch.divides(self, at: Int) {
  require @is_tallied(), are_sound(@children), 0 <= at <= @children.size
  claim items_of(@children) == items_of(@children[..at]) + items_of(@children[at..])
  claim @bounds[at] == items_of(@children[..at]).size and @summary.size == items_of(@children).size

  trees_in_parts(@children, at)
  bounds_add_up(@bounds[..at + 1], @children[..at])
  sizes_add_up(@children[..at])
  sizes_add_up(@children)
}

// Trees stand apart if those on each side of a place do, and the two sides' items too.
proof fn apart_in_parts<T: Owned + Equal + Copy>(trees: [Tree<T>], at: Int) {
  require 0 <= at <= trees.size, every tree in trees { tree.is_sound() and tree is not :empty }

  spec earlier = trees[..at]
  spec later = trees[at..]
  claim stand_apart(trees)
    == (stand_apart(earlier)
      and stand_apart(later)
      and stay_apart(items_of(earlier), items_of(later)))

  if 0 < at < trees.size {
    trees_in_parts(later, 1)
    prove stay_apart(items_of(earlier), items_of(later))
      == stay_apart(trees[at - 1].items(), trees[at].items())
  }
}

// `part` is in `items` at `start`, and begins and ends between runs.
spec fn is_part<T: Exact>(items: [T], start: Int, part: [T]) -> Bool {
  0 <= start <= items.size - part.size
    and items[start..start + part.size] == part
    and is_seam(items, start)
    and is_seam(items, start + part.size)
}

proof fn Tree.has_child(self, node: Branch<T>, at: Int) {
  require @is_sound(),
    self is :branch(own) and identical(own.value, node),
    0 <= at < node.children.size

  spec child = node.children[at]
  claim child.is_sound() and is_part(@items(), node.bounds[at], child.items())

  node.divides(at)
  node.divides(at + 1)
  apart_in_parts(node.children, at)
  apart_in_parts(node.children, at + 1)
}

// Some child has a branch's shortest run, and some child its longest.
proof fn extremes_are_a_childs<T: Owned + Equal + Copy>(trees: [Tree<T>]) {
  require trees.size > 0, are_sound(trees)

  spec total = total_of(trees)
  claim any tree in trees { tree.summary().shortest == total.shortest }
  claim any tree in trees { tree.summary().longest == total.longest }
  claim every tree in trees {
    total.shortest <= tree.summary().shortest and tree.summary().longest <= total.longest
  }

  if trees.size > 1 { extremes_are_a_childs(trees[..trees.size - 1]) }
}

// Whether this is a whole run of the items.
spec fn Found.is_run_of(self, items: [T]) -> Bool {
  is_run(items, @start, @end) and @value == items[@start]
}

spec fn Branch.is_child_at(self, child: Int, index: Int) -> Bool {
  0 <= child < @children.size
    and @bounds.size == @children.size + 1
    and (child == 0 or @bounds[child] <= index)
    and (child == @children.size - 1 or index < @bounds[child + 1])
}

// A run of a part is a run of the whole.
proof fn part_has_run<T: Exact>(items: [T], start: Int, part: [T], first: Int, last: Int) {
  require is_part(items, start, part), is_run(part, first, last)
  claim is_run(items, start + first, start + last) and items[start + first] == part[first]
}

// If the first children's summaries lack an extreme length, then so do their runs.
proof fn Tree.lacks_length(self, node: Branch<T>, count: Int, length: Int) {
  require @is_sound(),
    self is :branch(own) and identical(own.value, node),
    0 <= count < node.children.size
  require @summary().has_extreme(length)
  require every child in 0..count { not node.children[child].summary().has_extreme(length) }
  claim every at in 0..node.bounds[count] { run_length(@items(), at) != length }

  if count > 0 {
    child = node.children[count - 1]
    @lacks_length(node, count - 1, length)
    @has_child(node, count - 1)
    extremes_are_a_childs(node.children)
    part_keeps_runs(@items(), node.bounds[count - 1], node.bounds[count])
    measures_every_run(child.items())
  }
}
