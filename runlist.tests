// Checks of the tree's insides, which only this file can see. What a user sees is tested in tests/.
import random

// Measures the tree afresh, and expects every node to be balanced and to have the right summary.
fn checked_height(tree: Tree<Int>) -> Int {
  var total = Summary {}, height = 0
  if tree is :leaf(leaf) {
    for run in 0..leaf.values.size {
      length = leaf.length_of(run)
      expect length > 0
      total = total.plus(Summary { size: length, run_count: 1, shortest: length, longest: length })
    }
  } else if tree is :branch(node) {
    height = checked_height(node.children[0]) + 1
    expect 2 <= node.children.size <= max_children
    for at, child in node.children {
      expect not child.is_underfull() and node.bounds[at] == total.size
      expect at == 0 or checked_height(child) + 1 == height
      total = total.plus(child.summary())
    }

    expect node.bounds[node.children.size..] == [total.size]
  }

  expect tree.summary() == total and 1 << height <= max(total.run_count, 1)
  height
}

test "every slice of a list is balanced" {
  items = List.filled_by(60, index => index)
  list = RunList.of(items)
  for end in 0..=items.size {
    for start in 0..=end {
      part = list.slice(start, end)
      expect part.to_list() == items[start..end]
      expect checked_height(part.tree) == part.tree.height()
    }
  }
}

// Runs this long fill a leaf with 32, so that a few thousand of them make three levels.
const long_run = 1 << 32

// A list of long runs, each of which holds its own number.
fn numbered_runs(count: Int) -> RunList<Int> {
  RunList.of_runs(List.filled_by(count, value => Run { value, count: long_run }))
}

fn expect_numbered_slice(list: RunList<Int>, start: Int, end: Int) {
  part = list.slice(start, end)
  expect checked_height(part.tree) == part.tree.height()

  first = start / long_run
  expect part.runs() == List.filled_by(end.ceil_div(long_run) - first, at => {
    value = first + at
    Run { value, count: min((value + 1) * long_run, end) - max(value * long_run, start) }
  })
}

test "a slice from any run to any other, of several leaves, is right and balanced" {
  list = numbered_runs(100)
  expect list.tree is :branch(node) and node.children.size >= 4

  for last in 0..100 {
    for first in 0..=last {
      expect_numbered_slice(list, first * long_run + last % 2, (last + 1) * long_run - first % 2)
    }
  }
}

test "a slice of three levels is right and balanced, however near it ends to a branch's edge" {
  list = numbered_runs(6000)
  :branch(root) = list.tree else panic("6000 runs don't fit in a leaf")
  expect root.height == 2 and root.children.size >= 3

  offsets = [-40 * long_run, -1, 0, 1, 40 * long_run]
  cuts = root.bounds.flat_map(bound => offsets.map(offset => bound + offset))
  for start in cuts {
    for end in cuts {
      if 0 <= start < end <= list.size() { expect_numbered_slice(list, start, end) }
    }
  }
}

test "questions walk across the leaves and branches of three levels, and into the tail" {
  var list = numbered_runs(6000)
  for value in 6000..6050 { list.push(value, long_run) }
  expect list.tree.height() == 2 and list.tail.values.size == 50

  (first, last) = (each(0, 1, 3000), each(3001, 5999, 6000, 6049))
  (start, end) = (first * long_run + 1, (last + 1) * long_run - 1)
  var forward = List<Int>(), backward = List<Int>()
  found = list.first_match(start, end, value => {
    forward.push(value)
    true
  })

  expect found == Match { start, end }
  expect list.last_match(start, end, value => {
    backward.push(value)
    true
  }) == found

  expect forward == List.filled_by(last + 1 - first, at => first + at)
  expect backward == forward.reversed()
}

type Place = front | middle | back | scattered

fn Place.among(self, count: Int, step: Int) -> Int {
  match self {
    :front => 0
    :middle => count / 2
    :back => max(count - 1, 0)
    :scattered => step * 7919 % max(count, 1)
  }
}

test "the tree stays balanced wherever the edits fall" {
  place = each(Place.all)
  var list = RunList<Int>.new()
  for step in 0..1500 {
    at = place.among(list.size(), step)
    if step < 1000 { list.insert(at, step) } else { list.remove(at) }
    if step % 10 == 0 { expect checked_height(list.tree) == list.tree.height() }
  }

  expect list.run_count() == 500
}

test "a tree grows to three levels and shrinks to none, a run at a time" {
  place = each(Place.all)
  var list = RunList<Int>.new(), plain = List<Int>()
  for step in 0..8000 {
    at = place.among(plain.size, step)
    if step < 4000 {
      list.insert(at * long_run, step, long_run)
      plain.insert(at, step)
    } else {
      list.remove_range(at * long_run, (at + 1) * long_run)
      plain.remove(at)
    }

    if step == 3999 { expect list.tree.height() == 2 }
    if step % 100 == 0 {
      expect checked_height(list.tree) == list.tree.height()
      expect list.runs() == plain.map(value => Run { value, count: long_run })
    }
  }

  expect list.tree is :empty
}

test "a tree of three levels stays balanced as it's cut up and put together" {
  var rng = random.new(u64(each(0..10))), list = RunList<Int>.new()
  unit = 1 << 32
  source = RunList.of_runs(List.filled_by(5000, value => Run { value, count: unit + value % 97 }))
  expect source.tree.height() == 2

  for _ in 0..20 {
    first = rng.below(source.size())
    part = source.slice(first, first + rng.below(((source.size() - first) >> rng.below(10)) + 1))
    expect checked_height(part.tree) == part.tree.height()

    start = rng.below(list.size() + 1)
    list.splice(start, start + rng.below(((list.size() - start) >> rng.below(10)) + 1), part)
    expect checked_height(list.tree) == list.tree.height()
  }
}

test "a leaf of short runs takes a run too long for its bounds" {
  var list = RunList.of(List.filled_by(100, index => index))
  count = each(narrow_size - 101, narrow_size - 100, narrow_size - 99, 1 << 40)
  list.insert(50, -1, count)
  expect list.run_at(50) == Span { value: -1, start: 50, end: 50 + count }
  expect list.get(50 + count) == 50 and list.get(list.size() - 1) == 99
  expect checked_height(list.tree) == list.tree.height()
}

// The runs get shorter to the end, so none is due until the sweep gets there.
test "a sweep gives what absorbing the shortest run each time does" {
  jitter = each(1, 3, 7)
  unit = 1 << 32
  runs = List.filled_by(100, at => Run { value: at % 5, count: (100 - at + at % jitter) * unit })
  min_count = each(2, 30, 99, 5000) * unit
  var swept = RunList.of_runs(runs), slow = copy swept
  swept.tree = swept.tree.swept(Rule { min_count })
  while slow.run_count() > 1 and slow.tree.summary().shortest < min_count {
    slow.absorb_run_at(slow.tree.first_extreme(slow.tree.summary().shortest).start)
  }

  expect swept == slow
}

test "so does a sweep that keeps its first run or its last" {
  unit = 1 << 32
  runs = List.filled_by(each(2, 3, 33, 34, 100), at => {
    Run { value: at % 3, count: (1 + at * at % 7) * unit }
  })

  min_count = each(2, 4, 20, 5000) * unit
  rule = Rule { min_count, keeps_first: each(false, true), keeps_last: each(false, true) }
  var swept = RunList.of_runs(runs), slow = copy swept
  swept.tree = swept.tree.swept(rule)
  (start, end) = (Int(rule.keeps_first), slow.size() - Int(rule.keeps_last))
  while slow.run_count() > 1 and slow.tree.next_turn(start, end, min_count) is some(turn) {
    slow.absorb_run_at(turn.at)
  }

  expect swept == slow
}

test "items are found when the leaves are of very different sizes" {
  long = each(0, 250, 499)
  runs =
    List.filled_by(500, at => Run { value: at, count: if at == long { 1 << 60 } else { 5000 } })
  list = RunList.of_runs(runs)
  expect list.tree is :branch(node) and node.children.size > guess_window

  var start = 0
  for run in runs {
    expect list.get(start) == run.value and list.get(start + run.count - 1) == run.value
    start += run.count
  }
}

test "a tree of the greatest size can still be edited, mapped and absorbed" {
  most = Int.max_value()
  var list = RunList.of_runs(List.filled_by(500, at => Run { value: at % 2, count: most / 500 }))
  list.push(2, most - list.size())
  list.fill(most / 3, most / 2, 3)
  list.splice(1, most / 4 + 1, list.slice(most - most / 4, most))
  expect list.size() == most and list.get(most - 1) == 2 and list.get(most / 3) == 3
  expect checked_height(list.tree) == list.tree.height()
  expect list.zip(list.map(value => -value), (a, b) => a + b) == RunList.filled(most, 0)

  list.absorb_short_runs_in(most / 2, most, most)
  expect list.size() == most and list.slice(most / 2, most).run_count() == 1
  expect checked_height(list.tree) == list.tree.height()

  list.absorb_short_runs(most)
  expect list.size() == most and list.run_count() == 1
}
