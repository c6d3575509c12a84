// Examples of making, reading, editing, mapping and printing a list.
import runlist { Run, RunList, Span, TooLong }
import ./helpers { letters, partly_pushed, spelled }

test "equal neighbors are stored as one run" {
  list = letters("aaabaa")
  expect spelled(list) == "a3 b1 a2"
  expect list.size() == 6 and list.run_count() == 3
  expect list.to_list() == "aaabaa".char_list()
}

test "a list of no items has no runs" {
  list = each(RunList<Char>.new(), letters(""), RunList.filled(0, Char('a')))
  expect list.is_empty() and list.run_count() == 0 and list.runs().is_empty()
  expect list.get(0) is none
}

test "of_runs drops empty runs, and merges the ones that then meet" {
  list = RunList<Char>.of_runs([
    Run { value: 'a', count: 2 },
    Run { value: 'b', count: 0 },
    Run { value: 'a', count: 3 },
    Run { value: 'c', count: 1 },
  ])

  expect spelled(list) == "a5 c1"
}

test "get finds nothing outside the list" {
  expect letters("aab").get(each(Int.min_value(), -1, 3, Int.max_value())) is none
}

test "a list can be as long as an Int can count" {
  most = Int.max_value()
  list = RunList<Char>.of_runs([Run { value: 'a', count: most - 1 }, Run { value: 'b', count: 1 }])
  expect list.size() == most
  expect list.get(most - 2) == 'a' and list.get(most - 1) == 'b'
}

test "a slice can begin and end inside runs" {
  list = letters("aaabbbccc")
  expect spelled(list.slice(2, 8)) == "a1 b3 c2"
  expect spelled(list.slice(4, 5)) == "b1"
  expect list.slice(4, 4).is_empty()
}

test "of_runs refuses counts that add up to more than an Int" {
  most = Run<Char> { value: 'a', count: Int.max_value() }
  expect RunList.of_runs([most, Run { value: each('a', 'b'), count: 1 }]) fails TooLong {}
}

test "that failure says what went wrong" {
  runs = [Run { value: 1, count: Int.max_value() }, Run { value: 2, count: 1 }]
  shown = ("{RunList.of_runs(runs)}") catch failure { "{failure}" }
  expect shown == "the runs have more items than an Int can count"
}

test "inserting splits a run, and removing the item merges it again" {
  var list = letters("aaaa")
  list.insert(1, 'b')
  expect spelled(list) == "a1 b1 a3"
  expect list.remove(1) == 'b'
  expect spelled(list) == "a4"
}

test "a fill merges with the runs on both sides" {
  var list = letters("aabcdaa")
  list.fill(2, 5, 'a')
  expect spelled(list) == "a7"
}

test "a list can be spliced into itself" {
  var list = letters("abba")
  list.splice(1, 3, list)
  expect spelled(list) == "a2 b2 a2"
}

test "editing a copy leaves the original alone" {
  original = letters("aabb")
  var edited = copy original
  edited.set(1, 'c')
  expect spelled(original) == "a2 b2" and spelled(edited) == "a1 c1 b2"
}

test "a list of the greatest size can still be edited" {
  most = Int.max_value()
  var list = RunList.filled(most, Char('a'))
  list.set(most - 1, 'b')
  list.splice(0, 2, letters("ca"))
  list.remove(1)
  list.push('b')
  expect spelled(list) == "c1 a{most - 3} b2"
}

test "map calls its function once for each run, and merges the results" {
  var seen = ""
  vowels = letters("aaaeebbba").map(letter => {
    seen.push_char(letter)
    letter is 'a' | 'e'
  })

  expect seen == "aeba"
  expect vowels.runs().map(run => (run.value, Int(run.count))) == [(true, 5), (false, 3), (true, 1)]
}

test "zip calls its function once for each stretch, and merges the results" {
  var seen = List<Text>()
  later = letters("aaacccc").zip(letters("bbbbbaa"), (a, b) => {
    seen.push("{a}{b}")
    max(a, b)
  })

  expect seen == ["ab", "cb", "ca"]
  expect spelled(later) == "b3 c4"
}

fn never_called(_letter: Char) -> Char { panic("an empty list has no item to give a function") }

test "mapping or zipping empty lists never calls the function" {
  empty = letters("")
  expect "{empty.map(never_called)}" == "[]"
  expect "{empty.zip(empty, (letter, _) => never_called(letter))}" == "[]"
}

data Refused { letter: Char }

fn unless_b(letter: Char) -> Char {
  if letter == 'b' { fail Refused { letter } }
  letter
}

test "map and zip pass on their function's failure" {
  list = letters("aabc")
  expect list.map(unless_b) fails Refused { letter: 'b' }
  expect list.zip(list, (letter, _) => unless_b(letter)) fails Refused { letter: 'b' }
}

test "a list prints as its runs" {
  expect "{letters("aaab")}" == "[a x 3, b x 1]"
  expect "{letters("")}" == "[]"
}

test "a list prints all its runs in order, those in its tree and then those that were pushed" {
  runs = List.filled_by(20_000, at => (at, 1 + at % 3))
  list = partly_pushed(runs, each(0, 1, 300, 19_990, 20_000))
  expect "{list}" == "[{runs.map(((value, count)) => "{value} x {count}").join(", ")}]"
}

test "the longest run is the earliest of those that tie, and follows edits" {
  var list = letters("abbbcddd")
  expect list.longest_run() == Span<Char> { value: 'b', start: 1, end: 4 }
  list.set(4, 'd')
  expect list.longest_run() == Span<Char> { value: 'd', start: 4, end: 8 }
  list.remove_range(0, 8)
  expect list.longest_run() is none
}

test "pushes lengthen the last run, whether it was pushed or made by another edit" {
  var list = letters("abb")
  list.push('b')
  list.push('c', 0)
  list.push('c', 2)
  before = copy list
  list.push('c')
  expect spelled(list) == "a1 b3 c3" and spelled(before) == "a1 b3 c2"
  expect list.longest_run() == Span<Char> { value: 'b', start: 1, end: 4 }

  list.remove(0)
  list.push('c')
  expect list.run_count() == 2 and list.get(2) == 'b' and list.get(3) == 'c'
  expect list.longest_run() == Span<Char> { value: 'c', start: 3, end: 7 }
}
