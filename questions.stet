// Questions about the items in a range. Each costs about one lookup, and a small step for each run
// that it looks at.
//
// A question's test is asked at most once for each run that has an item in the range, in order
// (backward for `last_match`), and its failure is passed on.

part of runlist

// A row of neighboring items that all pass a test, and that can't be extended within the range that
// was searched. It may cover several runs. Its positions count from the start of the whole list.
pub data Match { start: Count, end: Count }

pub fn Match.length(self) -> Int { @end - @start }

// A value, and how many items of a range hold it.
pub data Total<T: Owned> { value: T, count: Count }

// Counts the items from `start` up to `end` that pass a test.
pub fn RunList.count<T, E>(self, start: Int, end: Int, test: fn(T) -> Bool fails E) -> Count
    fails E {
  require 0 <= start <= end <= @size()
  spec passes = verdicts(@items(), test)
  claim if succeeds { result == passes[start..end].count_of(true) }

  var finger = @finger(), at = start, count = 0
  while at < end {
    invariant identical(finger.list, self) and start <= at <= end
    invariant count == passes[start..at].count_of(true)
    decreases end - at

    run = finger.run_at(at, 1)
    next = min(run.end, end)
    proof {
      run.has_one_verdict(@items(), test)
      count_goes_on(passes, start, at, next)
    }

    if test(run.value) { count += next - at }
    at = next
  }

  count
}

// Returns every match of at least `min_length` items in a range, in order.
pub fn RunList.all_matches<T, E>(
  self,
  start: Int,
  end: Int,
  test: fn(T) -> Bool fails E,
  min_length: Int = 1,
) -> List<Match> fails E {
  require 0 <= start <= end <= @size()
  spec passes = verdicts(@items(), test)
  claim if succeeds {
    are_in_order(result) and every found: Match {
      result.has(found) == found.is_match(passes, start, end, min_length)
    }
  }

  var finger = @finger(), at = start, matches = List<Match>()
  while at < end {
    invariant identical(finger.list, self) and start <= at <= end
    invariant at == start or at == end or not passes[at - 1]
    invariant are_in_order(matches) and every other in matches { other.end < at or at == end }
    invariant every other in matches { other.is_match(passes, start, end, min_length) }
    invariant every other: Match {
      if other.is_match(passes, start, end, min_length) and other.start < at { matches.has(other) }
    }

    decreases end - at

    found = finger.next_match(edit at, end, test, 1) else break
    if found.length() >= min_length { matches.push(found) }
  }

  matches
}

// Returns the earliest match of at least `min_length` items in a range, or none. It stops at the
// end of that match, or once too little of the range is left to hold one.
pub fn RunList.first_match<T, E>(
  self,
  start: Int,
  end: Int,
  test: fn(T) -> Bool fails E,
  min_length: Int = 1,
) -> Match? fails E {
  require 0 <= start <= end <= @size()
  spec passes = verdicts(@items(), test)
  claim if succeeds and result is some(found) { found.is_match(passes, start, end, min_length) }
  claim if succeeds {
    every other: Match {
      if other.is_match(passes, start, end, min_length) {
        result is some(found) and found.start <= other.start
      }
    }
  }

  var finger = @finger(), at = start
  finger.next_match(edit at, end, test, max(min_length, 1))
}

// Returns the latest match of at least `min_length` items in a range, or none. It tests the runs
// backward, and stops at the start of that match, or once too little is left to hold one.
pub fn RunList.last_match<T, E>(
  self,
  start: Int,
  end: Int,
  test: fn(T) -> Bool fails E,
  min_length: Int = 1,
) -> Match? fails E {
  require 0 <= start <= end <= @size()
  spec passes = verdicts(@items(), test)
  claim if succeeds and result is some(found) { found.is_match(passes, start, end, min_length) }
  claim if succeeds {
    every other: Match {
      if other.is_match(passes, start, end, min_length) {
        result is some(found) and other.start <= found.start
      }
    }
  }

  // The items from `at` up to `last` have passed.
  var finger = @finger(), at = end, last = end
  needed = max(min_length, 1)
  while last - start >= needed {
    invariant identical(finger.list, self) and start <= at <= last <= end
    invariant (every i in at..last { passes[i] }) and (last == end or not passes[last])
    invariant every other: Match {
      if other.is_match(passes, start, end, min_length) { other.end <= last }
    }

    decreases at

    passed = Match { start: at, end: last }
    if at == start {
      proof passed.stands_alone(passes, start, end, min_length)
      return passed
    }

    run = finger.run_at(at - 1, -1)
    at = max(run.start, start)
    proof run.has_one_verdict(@items(), test)
    if not test(run.value) {
      // These steps keep the proof quick for an importer, who repeats it for each test.
      proof {
        passed.stands_alone(passes, start, end, min_length)
        no_match_overlaps(passes, start, end, min_length, at, passed.start)
      }

      if passed.length() >= needed { return passed }
      last = at
    }
  }

  none
}

// Returns the longest match in a range, the earliest on a tie, or none.
pub fn RunList.longest_match<T, E>(
  self,
  start: Int,
  end: Int,
  test: fn(T) -> Bool fails E,
) -> Match? fails E {
  require 0 <= start <= end <= @size()
  spec passes = verdicts(@items(), test)
  claim if succeeds and result is some(found) { found.is_match(passes, start, end, 1) }
  claim if succeeds {
    every other: Match {
      if other.is_match(passes, start, end, 1) { result is some(found) and found.wins_over(other) }
    }
  }

  var finger = @finger(), at = start, longest: Match? = none
  while at < end {
    invariant identical(finger.list, self) and start <= at <= end
    invariant at == start or at == end or not passes[at - 1]
    invariant if longest is some(best) { best.is_match(passes, start, end, 1) and best.start < at }
    invariant every other: Match {
      if other.is_match(passes, start, end, 1) and other.start < at {
        longest is some(best) and best.wins_over(other)
      }
    }

    decreases end - at

    found = finger.next_match(edit at, end, test, 1) else break
    if found.length() > (longest?.length() else 0) { longest = found }
  }

  longest
}

// Returns each different value in a range with its number of items there, in order of first
// appearance. Items needn't have a hash or an order, so each run's value is compared with those
// that were found before it, which takes O(k * d) for k runs of d different values.
pub fn RunList.totals(self, start: Int, end: Int) -> List<Total<T>> {
  require 0 <= start <= end <= @size()
  spec items = @items()[start..end]
  claim result.map(total => total.value) == different_values(items)
  claim every total in result { total.count == items.count_of(total.value) }
  claim result.sum(total => total.count) == end - start

  var finger = @finger(), at = start, totals = List<Total<T>>()
  while at < end {
    spec done = @items()[start..at]

    invariant identical(finger.list, self) and start <= at <= end
    invariant totals.map(total => total.value) == different_values(done)
    invariant every total in totals { total.count == done.count_of(total.value) }
    invariant totals.sum(total => total.count) == at - start
    decreases end - at

    run = finger.run_at(at, 1)
    next = min(run.end, end)
    proof run_adds_one_value(done, run.value, next - at)
    prove @items()[start..next] == done + repeated(run.value, next - at)
    if totals.find_where(total => total.value == run.value) is some(known) {
      totals[known].count += next - at
    } else {
      totals.push(Total { value: run.value, count: next - at })
    }

    at = next
  }

  totals
}

// Returns the first match of at least `min_length` items from `at` up to `end`. It moves `at` past
// the run that ended the match, so that the next search doesn't test that run again.
inline fn Finger.next_match<T, E>(
  edit self,
  edit at: Int,
  end: Int,
  test: fn(T) -> Bool fails E,
  min_length: Int,
) -> Match? fails E {
  spec passes = verdicts((old @list).items(), test)
  spec start = old at
  proved require 0 <= at <= end <= @list.size(), min_length >= 1
  claim identical(@list, old @list)
  claim if succeeds and result is some(found) {
    found.is_match(passes, start, end, min_length)
      and min(found.end + 1, end) <= at <= end
      and every i in found.end..at { not passes[i] }
  }

  claim if succeeds {
    every other: Match {
      if other.is_match(passes, start, end, min_length) {
        result is some(found) and found.start <= other.start
      }
    }
  }

  // The items from `first` up to `at` have passed.
  var first = at
  while end - first >= min_length {
    invariant identical(@list, old @list) and start <= first <= at <= end
    invariant (every i in first..at { passes[i] }) and (first == start or not passes[first - 1])
    invariant every other: Match {
      if other.is_match(passes, start, end, min_length) { first <= other.start }
    }

    decreases end - at

    passed = Match { start: first, end: at }
    if at == end { return passed }

    run = @run_at(at, 1)
    at = min(run.end, end)
    proof run.has_one_verdict(@list.items(), test)
    if not test(run.value) {
      // These steps keep the proof quick for an importer, who repeats it for each test.
      proof {
        passed.stands_alone(passes, start, end, min_length)
        no_match_overlaps(passes, start, end, min_length, passed.end, at)
      }

      if passed.length() >= min_length { return passed }
      first = at
    }
  }

  none
}
