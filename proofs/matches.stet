// Facts about the answers to questions. An importer may prove the questions again for each test
// that it passes, so what doesn't depend on the test is proved once, here.

part of runlist

// All the items of a run get the same verdict.
proof fn Found.has_one_verdict<T, E>(self, items: [T], test: fn(T) -> Bool fails E) {
  require @is_run_of(items)
  claim every i in @start..@end { verdicts(items, test)[i] == (test(@value) returns true) }
}

proof fn count_goes_on(passes: [Bool], start: Int, at: Int, next: Int) {
  require 0 <= start <= at < next <= passes.size, every i in at..next { passes[i] == passes[at] }
  claim passes[start..next].count_of(true)
    == passes[start..at].count_of(true) + if passes[at] { next - at } else { 0 }
  claim passes[start..next].count_of(true) <= next - start

  if next - 1 > at { count_goes_on(passes, start, at, next - 1) }
}

// No other match touches a row of passing items that can't be extended, even an empty row.
proof fn Match.stands_alone(self, passes: [Bool], start: Int, end: Int, min_length: Int) {
  require 0 <= start <= @start <= @end <= end <= passes.size, every i in @start..@end { passes[i] }
  require @start == start or not passes[@start - 1], @end == end or not passes[@end]
  claim every other: Match {
    if other.is_match(passes, start, end, min_length) {
      other == self or other.end < @start or @end < other.start
    }
  }
}

// What a run at the end of some items does to their values and their totals.
proof fn run_adds_one_value<T: Exact>(items: [T], value: T, count: Int) {
  require count > 0

  spec known = different_values(items)
  spec longer = items + repeated(value, count)
  claim different_values(longer) == if known.has(value) { known } else { known + [value] }
  claim longer.count_of(value) == items.count_of(value) + count
  claim every other in known {
    other == value or longer.count_of(other) == items.count_of(other)
  }

  if count > 1 { run_adds_one_value(items, value, count - 1) }
}

// No match overlaps a row of items that were rejected.
proof fn no_match_overlaps(
  passes: [Bool],
  start: Int,
  end: Int,
  min_length: Int,
  from: Int,
  to: Int,
) {
  require 0 <= from < to <= passes.size, every i in from..to { not passes[i] }
  claim every other: Match {
    if other.is_match(passes, start, end, min_length) { other.end <= from or to <= other.start }
  }
}
