import random
import ./tests/helpers { letters, partly_pushed, spelled }

test "equal neighbors are stored as one run" {
  list = letters("aaabaa")
  expect spelled(list) == "a3 b1 a2"
  expect list.size() == 6 and list.run_count() == 3
  expect list.to_list() == "aaabaa".char_list()
}

test "a list of no items has no runs" {
  list = each(RunList<Char>.new(), letters(""), RunList.filled(0, Char('a')))
  expect list.is_empty() and list.run_count() == 0 and list.runs().is_empty()
  expect list.get(0) is none
}

test "of_runs drops empty runs, and merges the ones that then meet" {
  list = RunList<Char>.of_runs([
    Run { value: 'a', count: 2 },
    Run { value: 'b', count: 0 },
    Run { value: 'a', count: 3 },
    Run { value: 'c', count: 1 },
  ])

  expect spelled(list) == "a5 c1"
}

test "get finds nothing outside the list" {
  expect letters("aab").get(each(Int.min_value(), -1, 3, Int.max_value())) is none
}

test "a list can be as long as an Int can count" {
  most = Int.max_value()
  list = RunList<Char>.of_runs([Run { value: 'a', count: most - 1 }, Run { value: 'b', count: 1 }])
  expect list.size() == most
  expect list.get(most - 2) == 'a' and list.get(most - 1) == 'b'
}

test "a slice can begin and end inside runs" {
  list = letters("aaabbbccc")
  expect spelled(list.slice(2, 8)) == "a1 b3 c2"
  expect spelled(list.slice(4, 5)) == "b1"
  expect list.slice(4, 4).is_empty()
}

test "of_runs refuses counts that add up to more than an Int" {
  most = Run<Char> { value: 'a', count: Int.max_value() }
  expect RunList.of_runs([most, Run { value: each('a', 'b'), count: 1 }]) fails TooLong {}
}

test "inserting splits a run, and removing the item merges it again" {
  var list = letters("aaaa")
  list.insert(1, 'b')
  expect spelled(list) == "a1 b1 a3"
  expect list.remove(1) == 'b'
  expect spelled(list) == "a4"
}

test "a fill merges with the runs on both sides" {
  var list = letters("aabcdaa")
  list.fill(2, 5, 'a')
  expect spelled(list) == "a7"
}

test "a list can be spliced into itself" {
  var list = letters("abba")
  list.splice(1, 3, list)
  expect spelled(list) == "a2 b2 a2"
}

test "editing a copy leaves the original alone" {
  original = letters("aabb")
  var edited = copy original
  edited.set(1, 'c')
  expect spelled(original) == "a2 b2" and spelled(edited) == "a1 c1 b2"
}

test "a list of the greatest size can still be edited" {
  most = Int.max_value()
  var list = RunList.filled(most, Char('a'))
  list.set(most - 1, 'b')
  list.splice(0, 2, letters("ca"))
  list.remove(1)
  list.push('b')
  expect spelled(list) == "c1 a{most - 3} b2"
}

test "map calls its function once for each run, and merges the results" {
  var seen = ""
  vowels = letters("aaaeebbba").map(letter => {
    seen.push_char(letter)
    letter is 'a' | 'e'
  })

  expect seen == "aeba"
  expect vowels.runs().map(run => (run.value, Int(run.count))) == [(true, 5), (false, 3), (true, 1)]
}

test "zip calls its function once for each stretch, and merges the results" {
  var seen = List<Text>()
  later = letters("aaacccc").zip(letters("bbbbbaa"), (a, b) => {
    seen.push("{a}{b}")
    max(a, b)
  })

  expect seen == ["ab", "cb", "ca"]
  expect spelled(later) == "b3 c4"
}

data Refused { letter: Char }

fn unless_b(letter: Char) -> Char {
  if letter == 'b' { fail Refused { letter } }
  letter
}

test "map and zip pass on their function's failure" {
  list = letters("aabc")
  expect list.map(unless_b) fails Refused { letter: 'b' }
  expect list.zip(list, (letter, _) => unless_b(letter)) fails Refused { letter: 'b' }
}

test "a list prints as its runs" {
  expect "{letters("aaab")}" == "[a x 3, b x 1]"
  expect "{letters("")}" == "[]"
}

test "a list prints all its runs in order, those in its tree and then those that were pushed" {
  runs = List.filled_by(20_000, at => (at, 1 + at % 3))
  list = partly_pushed(runs, each(0, 1, 300, 19_990, 20_000))
  expect "{list}" == "[{runs.map(((value, count)) => "{value} x {count}").join(", ")}]"
}

test "the longest run is the earliest of those that tie, and follows edits" {
  var list = letters("abbbcddd")
  expect list.longest_run() == Span<Char> { value: 'b', start: 1, end: 4 }
  list.set(4, 'd')
  expect list.longest_run() == Span<Char> { value: 'd', start: 4, end: 8 }
  list.remove_range(0, 8)
  expect list.longest_run() is none
}

// Measures the tree afresh, and expects every node to be balanced and to have the right summary.
fn checked_height(tree: Tree<Int>) -> Int {
  var total = Summary {}, height = 0
  if tree is :leaf(leaf) {
    for run in 0..leaf.values.size {
      length = leaf.length_of(run)
      expect length > 0
      total = total.plus(Summary { size: length, run_count: 1, shortest: length, longest: length })
    }
  } else if tree is :branch(node) {
    height = checked_height(node.children[0]) + 1
    expect 2 <= node.children.size <= max_children
    for at, child in node.children {
      expect not child.is_underfull() and node.bounds[at] == total.size
      expect at == 0 or checked_height(child) + 1 == height
      total = total.plus(child.summary())
    }

    expect node.bounds[node.children.size..] == [total.size]
  }

  expect tree.summary() == total and 1 << height <= max(total.run_count, 1)
  height
}

test "every slice of a list is balanced" {
  items = List.filled_by(60, index => index)
  list = RunList.of(items)
  for end in 0..=items.size {
    for start in 0..=end {
      part = list.slice(start, end)
      expect part.to_list() == items[start..end]
      expect checked_height(part.tree) == part.tree.height()
    }
  }
}

// Runs this long fill a leaf with 32, so that a few thousand of them make three levels.
const long_run = 1 << 32

// A list of long runs, each of which holds its own number.
fn numbered_runs(count: Int) -> RunList<Int> {
  RunList.of_runs(List.filled_by(count, value => Run { value, count: long_run }))
}

fn expect_numbered_slice(list: RunList<Int>, start: Int, end: Int) {
  part = list.slice(start, end)
  expect checked_height(part.tree) == part.tree.height()

  first = start / long_run
  expect part.runs() == List.filled_by(end.ceil_div(long_run) - first, at => {
    value = first + at
    Run { value, count: min((value + 1) * long_run, end) - max(value * long_run, start) }
  })
}

test "a slice from any run to any other, of several leaves, is right and balanced" {
  list = numbered_runs(100)
  expect list.tree is :branch(node) and node.children.size >= 4

  for last in 0..100 {
    for first in 0..=last {
      expect_numbered_slice(list, first * long_run + last % 2, (last + 1) * long_run - first % 2)
    }
  }
}

test "a slice of three levels is right and balanced, however near it ends to a branch's edge" {
  list = numbered_runs(6000)
  :branch(root) = list.tree else panic("6000 runs don't fit in a leaf")
  expect root.height == 2 and root.children.size >= 3

  offsets = [-40 * long_run, -1, 0, 1, 40 * long_run]
  cuts = root.bounds.flat_map(bound => offsets.map(offset => bound + offset))
  for start in cuts {
    for end in cuts {
      if 0 <= start < end <= list.size() { expect_numbered_slice(list, start, end) }
    }
  }
}

test "questions walk across the leaves and branches of three levels, and into the tail" {
  var list = numbered_runs(6000)
  for value in 6000..6050 { list.push(value, long_run) }
  expect list.tree.height() == 2 and list.tail.values.size == 50

  (first, last) = (each(0, 1, 3000), each(3001, 5999, 6000, 6049))
  (start, end) = (first * long_run + 1, (last + 1) * long_run - 1)
  var forward = List<Int>(), backward = List<Int>()
  found = list.first_match(start, end, value => {
    forward.push(value)
    true
  })

  expect found == Match { start, end }
  expect list.last_match(start, end, value => {
    backward.push(value)
    true
  }) == found

  expect forward == List.filled_by(last + 1 - first, at => first + at)
  expect backward == forward.reversed()
}

type Place = front | middle | back | scattered

fn Place.among(self, count: Int, step: Int) -> Int {
  match self {
    :front => 0
    :middle => count / 2
    :back => max(count - 1, 0)
    :scattered => step * 7919 % max(count, 1)
  }
}

test "the tree stays balanced wherever the edits fall" {
  place = each(Place.all)
  var list = RunList<Int>.new()
  for step in 0..1500 {
    at = place.among(list.size(), step)
    if step < 1000 { list.insert(at, step) } else { list.remove(at) }
    if step % 10 == 0 { expect checked_height(list.tree) == list.tree.height() }
  }

  expect list.run_count() == 500
}

test "a tree grows to three levels and shrinks to none, a run at a time" {
  place = each(Place.all)
  var list = RunList<Int>.new(), plain = List<Int>()
  for step in 0..8000 {
    at = place.among(plain.size, step)
    if step < 4000 {
      list.insert(at * long_run, step, long_run)
      plain.insert(at, step)
    } else {
      list.remove_range(at * long_run, (at + 1) * long_run)
      plain.remove(at)
    }

    if step == 3999 { expect list.tree.height() == 2 }
    if step % 100 == 0 {
      expect checked_height(list.tree) == list.tree.height()
      expect list.runs() == plain.map(value => Run { value, count: long_run })
    }
  }

  expect list.tree is :empty
}

test "a tree of three levels stays balanced as it's cut up and put together" {
  var rng = random.new(u64(each(0..10))), list = RunList<Int>.new()
  unit = 1 << 32
  source = RunList.of_runs(List.filled_by(5000, value => Run { value, count: unit + value % 97 }))
  expect source.tree.height() == 2

  for _ in 0..20 {
    first = rng.below(source.size())
    part = source.slice(first, first + rng.below(((source.size() - first) >> rng.below(10)) + 1))
    expect checked_height(part.tree) == part.tree.height()

    start = rng.below(list.size() + 1)
    list.splice(start, start + rng.below(((list.size() - start) >> rng.below(10)) + 1), part)
    expect checked_height(list.tree) == list.tree.height()
  }
}

test "pushes lengthen the last run, whether it was pushed or made by another edit" {
  var list = letters("abb")
  list.push('b')
  list.push('c', 0)
  list.push('c', 2)
  before = copy list
  list.push('c')
  expect spelled(list) == "a1 b3 c3" and spelled(before) == "a1 b3 c2"
  expect list.longest_run() == Span<Char> { value: 'b', start: 1, end: 4 }

  list.remove(0)
  list.push('c')
  expect list.run_count() == 2 and list.get(2) == 'b' and list.get(3) == 'c'
  expect list.longest_run() == Span<Char> { value: 'c', start: 3, end: 7 }
}

test "a leaf of short runs takes a run too long for its bounds" {
  var list = RunList.of(List.filled_by(100, index => index))
  count = each(narrow_size - 101, narrow_size - 100, narrow_size - 99, 1 << 40)
  list.insert(50, -1, count)
  expect list.run_at(50) == Span { value: -1, start: 50, end: 50 + count }
  expect list.get(50 + count) == 50 and list.get(list.size() - 1) == 99
  expect checked_height(list.tree) == list.tree.height()
}

// The runs get shorter to the end, so none is due until the sweep gets there.
test "a sweep gives what absorbing the shortest run each time does" {
  jitter = each(1, 3, 7)
  unit = 1 << 32
  runs = List.filled_by(100, at => Run { value: at % 5, count: (100 - at + at % jitter) * unit })
  min_count = each(2, 30, 99, 5000) * unit
  var swept = RunList.of_runs(runs), slow = copy swept
  swept.tree = swept.tree.swept(Rule { min_count })
  while slow.run_count() > 1 and slow.tree.summary().shortest < min_count {
    slow.absorb_run_at(slow.tree.first_extreme(slow.tree.summary().shortest).start)
  }

  expect swept == slow
}

test "so does a sweep that keeps its first run or its last" {
  unit = 1 << 32
  runs = List.filled_by(each(2, 3, 33, 34, 100), at => {
    Run { value: at % 3, count: (1 + at * at % 7) * unit }
  })

  min_count = each(2, 4, 20, 5000) * unit
  rule = Rule { min_count, keeps_first: each(false, true), keeps_last: each(false, true) }
  var swept = RunList.of_runs(runs), slow = copy swept
  swept.tree = swept.tree.swept(rule)
  (start, end) = (Int(rule.keeps_first), slow.size() - Int(rule.keeps_last))
  while slow.run_count() > 1 and slow.tree.next_to_absorb(start, end, min_count) is some(at) {
    slow.absorb_run_at(at)
  }

  expect swept == slow
}

test "items are found when the leaves are of very different sizes" {
  long = each(0, 250, 499)
  runs =
    List.filled_by(500, at => Run { value: at, count: if at == long { 1 << 60 } else { 5000 } })
  list = RunList.of_runs(runs)
  expect list.tree is :branch(node) and node.children.size > guess_window

  var start = 0
  for run in runs {
    expect list.get(start) == run.value and list.get(start + run.count - 1) == run.value
    start += run.count
  }
}

test "a tree of the greatest size can still be edited, mapped and absorbed" {
  most = Int.max_value()
  var list = RunList.of_runs(List.filled_by(500, at => Run { value: at % 2, count: most / 500 }))
  list.push(2, most - list.size())
  list.fill(most / 3, most / 2, 3)
  list.splice(1, most / 4 + 1, list.slice(most - most / 4, most))
  expect list.size() == most and list.get(most - 1) == 2 and list.get(most / 3) == 3
  expect checked_height(list.tree) == list.tree.height()
  expect list.zip(list.map(value => -value), (a, b) => a + b) == RunList.filled(most, 0)

  list.absorb_short_runs_in(most / 2, most, most)
  expect list.size() == most and list.slice(most / 2, most).run_count() == 1
  expect checked_height(list.tree) == list.tree.height()

  list.absorb_short_runs(most)
  expect list.size() == most and list.run_count() == 1
}
