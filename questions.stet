// Questions about the items in a range. Each costs about one lookup, and a small step for each run
// that it looks at.
//
// A question's test is asked at most once for each run that has an item in the range, in order
// (backward for `last_match`), and its failure is passed on.

part of runlist

// A row of neighboring items that all pass a test, and that can't be extended within the range that
// was searched. It may cover several runs. Its positions count from the start of the whole list.
pub data Match { start: Count, end: Count }

pub fn Match.length(self) -> Int { @end - @start }

// A value, and how many items of a range hold it.
pub data Total<T: Owned> { value: T, count: Count }

// Counts the items from `start` up to `end` that pass a test.
pub fn RunList.count<T, E>(self, start: Int, end: Int, test: fn(T) -> Bool fails E) -> Count
    fails E {
  require 0 <= start <= end <= @size()

  var finger = @finger(), at = start, count = 0
  while at < end {
    run = finger.run_at(at, 1)
    next = min(run.end, end)
    if test(run.value) { count += next - at }
    at = next
  }

  count
}

// Returns every match of at least `min_length` items in a range, in order.
pub fn RunList.all_matches<T, E>(
  self,
  start: Int,
  end: Int,
  test: fn(T) -> Bool fails E,
  min_length: Int = 1,
) -> List<Match> fails E {
  require 0 <= start <= end <= @size()

  var finger = @finger(), at = start, matches = List<Match>()
  while finger.next_match(edit at, end, test, 1) is some(found) {
    if found.length() >= min_length { matches.push(found) }
  }

  matches
}

// Returns the earliest match of at least `min_length` items in a range, or none. It stops at the
// end of that match, or once too little of the range is left to hold one.
pub fn RunList.first_match<T, E>(
  self,
  start: Int,
  end: Int,
  test: fn(T) -> Bool fails E,
  min_length: Int = 1,
) -> Match? fails E {
  require 0 <= start <= end <= @size()

  var finger = @finger(), at = start
  finger.next_match(edit at, end, test, max(min_length, 1))
}

// Returns the latest match of at least `min_length` items in a range, or none. It tests the runs
// backward, and stops at the start of that match, or once too little is left to hold one.
pub fn RunList.last_match<T, E>(
  self,
  start: Int,
  end: Int,
  test: fn(T) -> Bool fails E,
  min_length: Int = 1,
) -> Match? fails E {
  require 0 <= start <= end <= @size()

  // The items from `at` up to `last` have passed.
  var finger = @finger(), at = end, last = end
  needed = max(min_length, 1)
  while last - start >= needed {
    if at == start { return Match { start, end: last } }

    run = finger.run_at(at - 1, -1)
    passed = Match { start: at, end: last }
    at = max(run.start, start)
    if not test(run.value) {
      if passed.length() >= needed { return passed }
      last = at
    }
  }

  none
}

// Returns the longest match in a range, the earliest on a tie, or none.
pub fn RunList.longest_match<T, E>(
  self,
  start: Int,
  end: Int,
  test: fn(T) -> Bool fails E,
) -> Match? fails E {
  require 0 <= start <= end <= @size()

  var finger = @finger(), at = start, longest: Match? = none
  while finger.next_match(edit at, end, test, 1) is some(found) {
    if found.length() > (longest?.length() else 0) { longest = found }
  }

  longest
}

// Returns each different value in a range with its number of items there, in order of first
// appearance. Items needn't have a hash or an order, so each run's value is compared with those
// that were found before it, which takes O(k * d) for k runs of d different values.
pub fn RunList.totals(self, start: Int, end: Int) -> List<Total<T>> {
  require 0 <= start <= end <= @size()

  var finger = @finger(), at = start, totals = List<Total<T>>()
  while at < end {
    run = finger.run_at(at, 1)
    next = min(run.end, end)
    if totals.find_where(total => total.value == run.value) is some(known) {
      totals[known].count += next - at
    } else {
      totals.push(Total { value: run.value, count: next - at })
    }

    at = next
  }

  totals
}

// Returns the first match of at least `min_length` items from `at` up to `end`. It moves `at` past
// the run that ended the match, so that the next search doesn't test that run again.
inline fn Finger.next_match<T, E>(
  edit self,
  edit at: Int,
  end: Int,
  test: fn(T) -> Bool fails E,
  min_length: Int,
) -> Match? fails E {
  // The items from `first` up to `at` have passed.
  var first = at
  while end - first >= min_length {
    if at == end { return Match { start: first, end } }

    run = @run_at(at, 1)
    passed = Match { start: first, end: at }
    at = min(run.end, end)
    if not test(run.value) {
      if passed.length() >= min_length { return passed }
      first = at
    }
  }

  none
}
