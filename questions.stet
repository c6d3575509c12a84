// Questions about the items in a range. Each costs about one lookup, and a small step for each run
// that it looks at.
//
// A question's test is asked at most once for each run that has an item in the range, in order, and
// its failure is passed on.

part of runlist

// Counts the items from `start` up to `end` that pass a test.
pub fn RunList.count<T, E>(self, start: Int, end: Int, test: fn(T) -> Bool fails E) -> Count
    fails E {
  require 0 <= start <= end <= @size()

  var finger = @finger(), at = start, count = 0
  while at < end {
    run = finger.run_at(at, 1)
    next = min(run.end, end)
    if test(run.value) { count += next - at }
    at = next
  }

  count
}
