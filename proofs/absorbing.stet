// Absorbing, in terms of runs, and why a run that's due can be absorbed before its turn.

part of runlist

spec fn Stretch.longer(self, count: Int) -> Stretch<T> {
  Stretch { value: @value, count: @count + count }
}

// Whether a run's two neighbors merge once it's absorbed.
spec fn is_bridge<T: Owned>(runs: [Stretch<T>], run: Int) -> Bool {
  0 < run < runs.size - 1 and runs[run - 1].value == runs[run + 1].value
}

// Absorbing a run makes one of those from `first_joined` up to `end_joined`.
spec fn first_joined<T: Owned>(runs: [Stretch<T>], run: Int) -> Int {
  require 0 <= run < runs.size

  goes_earlier = run > 0 and (run == runs.size - 1 or runs[run - 1].count >= runs[run + 1].count)
  if goes_earlier or is_bridge(runs, run) { run - 1 } else { run }
}

spec fn end_joined<T: Owned>(runs: [Stretch<T>], run: Int) -> Int {
  require 0 <= run < runs.size

  first_joined(runs, run) + if is_bridge(runs, run) { 3 } else { 2 }
}

spec fn joined<T: Owned>(runs: [Stretch<T>], run: Int) -> Stretch<T> {
  require 0 <= run < runs.size, runs.size > 1

  if is_bridge(runs, run) {
    return runs[run - 1].longer(runs[run].count + runs[run + 1].count)
  }

  runs[if first_joined(runs, run) < run { run - 1 } else { run + 1 }].longer(runs[run].count)
}

// The runs, once the one with this number has been absorbed.
spec fn without_run<T: Owned>(runs: [Stretch<T>], run: Int) -> [Stretch<T>] {
  require 0 <= run < runs.size, runs.size > 1

  runs[..first_joined(runs, run)] + [joined(runs, run)] + runs[end_joined(runs, run)..]
}

// A sweep's rule, as a range of a plain list. Leaving an item out of the range keeps its whole run.
spec fn Rule.start(self) -> Int { Int(@keeps_first) }

spec fn Rule.end(self, size: Int) -> Int { size - Int(@keeps_last) }

spec fn Rule.next_in<T: Exact>(self, items: [T]) -> Int? {
  in_shortest_short_run(items, @start(), @end(items.size), @min_count, items.size)
}

spec fn Rule.applied_to<T: Exact>(self, items: [T]) -> [T] {
  smoothed_in(items, @start(), @end(items.size), @min_count)
}

// Whether a run is short, and isn't kept.
spec fn is_short<T: Owned>(runs: [Stretch<T>], run: Int, rule: Rule) -> Bool {
  rule.start() <= run < rule.end(runs.size) and runs[run].count < rule.min_count
}

// Whether a run is short, and its turn comes before that of the two runs on each side.
spec fn is_due<T: Owned>(runs: [Stretch<T>], run: Int, rule: Rule) -> Bool {
  is_short(runs, run, rule)
    and runs.size > 1
    and (not is_short(runs, run - 1, rule) or runs[run].count < runs[run - 1].count)
    and (not is_short(runs, run - 2, rule) or runs[run].count < runs[run - 2].count)
    and (not is_short(runs, run + 1, rule) or runs[run].count <= runs[run + 1].count)
    and (not is_short(runs, run + 2, rule) or runs[run].count <= runs[run + 2].count)
}

proof fn unrolled_around<T: Owned>(runs: [Stretch<T>], run: Int) {
  require 0 <= run < runs.size
  claim unrolled(runs)
    == unrolled(runs[..run])
      + repeated(runs[run].value, runs[run].count)
      + unrolled(runs[run + 1..])
}

// Where the run with this number starts.
spec fn start_in<T: Owned>(runs: [Stretch<T>], run: Int) -> Int {
  require 0 <= run <= runs.size

  unrolled(runs[..run]).size
}

// Each of some merged runs is a whole run of their items.
proof fn unrolled_has_run<T: Owned>(runs: [Stretch<T>], run: Int) {
  require are_merged(runs), 0 <= run < runs.size

  spec items = unrolled(runs)
  spec start = start_in(runs, run)
  spec end = start_in(runs, run + 1)
  claim end == start + runs[run].count
    and is_run(items, start, end)
    and items[start] == runs[run].value
  claim (start == 0) == (run == 0) and (end == items.size) == (run == runs.size - 1)
}

proof fn unrolled_at<T: Owned>(runs: [Stretch<T>], run: Int, at: Int) {
  require are_merged(runs),
    0 <= run < runs.size,
    start_in(runs, run) <= at < start_in(runs, run + 1)
  claim at < unrolled(runs).size and unrolled(runs)[at] == runs[run].value
  claim run_length(unrolled(runs), at) == runs[run].count

  unrolled_has_run(runs, run)
}

// The number of the run that holds an item.
spec fn number_at<T: Owned>(runs: [Stretch<T>], at: Int, end: Int) -> Int {
  require 0 <= end <= runs.size, 0 <= at < start_in(runs, end)
  claim 0 <= result < end and start_in(runs, result) <= at < start_in(runs, result + 1)

  if start_in(runs, end - 1) <= at { end - 1 } else { number_at(runs, at, end - 1) }
}

// Putting one run in place of some others fills their items with its value.
proof fn joining_fills<T: Owned>(runs: [Stretch<T>], first: Int, end: Int, one: Stretch<T>) {
  require 0 <= first <= end <= runs.size

  spec items = unrolled(runs)
  claim start_in(runs, first) <= items.size and start_in(runs, end) <= items.size
  claim unrolled(runs[..first] + [one] + runs[end..])
    == items[..start_in(runs, first)]
      + repeated(one.value, one.count)
      + items[start_in(runs, end)..]

  unrolled_in_parts(runs[..first], runs[first..])
  unrolled_in_parts(runs[..end], runs[end..])
  unrolled_in_parts(runs[..first] + [one], runs[end..])
}

// A fill can be widened over items that already have its value.
proof fn fill_widens<T: Exact>(items: [T], from: Int, start: Int, end: Int, to: Int, value: T) {
  require 0 <= from <= start <= end <= to <= items.size
  require every at in from..start { items[at] == value }
  require every at in end..to { items[at] == value }
  claim items[..from] + repeated(value, to - from) + items[to..]
    == items[..start] + repeated(value, end - start) + items[end..]
}

// `without_run` does to the runs what `absorbed` does to their items.
proof fn without_run_absorbs<T: Owned>(runs: [Stretch<T>], run: Int, at: Int) {
  require are_merged(runs), 0 <= run < runs.size, runs.size > 1
  require start_in(runs, run) <= at < start_in(runs, run + 1)
  claim at < unrolled(runs).size
    and unrolled(without_run(runs, run)) == absorbed(unrolled(runs), at)

  items = unrolled(runs)
  (start, end) = (start_in(runs, run), start_in(runs, run + 1))
  (from, to) = (start_in(runs, first_joined(runs, run)), start_in(runs, end_joined(runs, run)))
  one = joined(runs, run)
  unrolled_has_run(runs, run)
  run_is_unique(items, start, end, at)
  if run > 0 {
    unrolled_has_run(runs, run - 1)
    unrolled_at(runs, run - 1, start - 1)
  }

  if run + 1 < runs.size {
    unrolled_has_run(runs, run + 1)
    unrolled_at(runs, run + 1, end)
  }

  fill_widens(items, from, start, end, to, one.value)
  joining_fills(runs, first_joined(runs, run), end_joined(runs, run), one)
}

// `is_short` says of a run what `is_short_in` does of its items.
proof fn short_run_has_short_items<T: Owned>(runs: [Stretch<T>], run: Int, at: Int, rule: Rule) {
  require are_merged(runs), 0 <= run < runs.size
  require start_in(runs, run) <= at < start_in(runs, run + 1)

  spec items = unrolled(runs)
  claim is_short(runs, run, rule)
    == is_short_in(items, at, rule.start(), rule.end(items.size), rule.min_count)
  claim run_length(items, at) == runs[run].count

  unrolled_has_run(runs, run)
}

// The number of the run whose turn it is, by the rule in `smoothed_in`, or none if none is short.
spec fn next_in_turn<T: Owned>(runs: [Stretch<T>], rule: Rule) -> Int? {
  opaque

  claim (result is none) == (rule.next_in(unrolled(runs)) is none)
  claim if result is some(run) and rule.next_in(unrolled(runs)) is some(at) {
    0 <= run < runs.size and start_in(runs, run) <= at < start_in(runs, run + 1)
  }

  prove identical(runs[..runs.size], runs)

  number_at(runs, try rule.next_in(unrolled(runs)), runs.size)
}

proof fn next_is_shortest<T: Owned>(runs: [Stretch<T>], rule: Rule) {
  require are_merged(runs)
  claim every run in 0..runs.size {
    if is_short(runs, run, rule) {
      next_in_turn(runs, rule) is some(next)
        and runs[next].count + Int(run < next) <= runs[run].count
    }
  } by {
    short_run_has_short_items(runs, run, start_in(runs, run), rule)
    if next_in_turn(runs, rule) is some(next) and rule.next_in(unrolled(runs)) is some(at) {
      short_run_has_short_items(runs, next, at, rule)
      if run < next { starts_rise(runs, run + 1, next) }
    }
  }
}

proof fn starts_rise<T: Owned>(runs: [Stretch<T>], run: Int, later: Int) {
  require 0 <= run <= later <= runs.size
  claim start_in(runs, run) <= start_in(runs, later)

  if run < later { starts_rise(runs, run, later - 1) }
}

// What the rule makes of the items of some runs.
spec fn outcome<T: Owned>(runs: [Stretch<T>], rule: Rule) -> [T] {
  opaque

  rule.applied_to(unrolled(runs))
}

// The rule absorbs a run that's due, or else stops because none is.
proof fn takes_a_turn<T: Owned>(runs: [Stretch<T>], rule: Rule) {
  require are_merged(runs), runs.size > 1
  claim if next_in_turn(runs, rule) is some(next) {
    is_due(runs, next, rule) and outcome(runs, rule) == outcome(without_run(runs, next), rule)
  } else {
    outcome(runs, rule) == unrolled(runs)
      and every run in 0..runs.size { not is_short(runs, run, rule) }
  }

  fewest_are_merged(runs)
  next_is_shortest(runs, rule)
  if next_in_turn(runs, rule) is some(next) and rule.next_in(unrolled(runs)) is some(at) {
    short_run_has_short_items(runs, next, at, rule)
    without_run_absorbs(runs, next, at)
  }
}

// Two runs that are due are too far apart to affect each other. Each is still due once the other
// has gone, and it doesn't matter which goes first.
proof fn due_runs_commute<T: Owned>(runs: [Stretch<T>], early: Int, late: Int, rule: Rule) {
  require none_is_empty(runs), is_due(runs, early, rule), is_due(runs, late, rule), early < late

  spec no_early = without_run(runs, early)
  spec no_late = without_run(runs, late)
  spec moved = late - (runs.size - no_early.size)
  claim is_due(no_early, moved, rule) and is_due(no_late, early, rule)
  claim without_run(no_early, moved) == without_run(no_late, early)

  // Two runs that are due can't be within reach of each other.
  prove early + 3 <= late
}

// Absorbing any run that's due leads to what the rule does. If it's another run's turn, the two
// commute, and the same holds of the fewer runs that are left once that one has gone.
proof fn due_run_can_go<T: Owned>(runs: [Stretch<T>], run: Int, rule: Rule) {
  require are_merged(runs), is_due(runs, run, rule)
  claim outcome(without_run(runs, run), rule) == outcome(runs, rule)
  decreases runs.size

  takes_a_turn(runs, rule)
  if next_in_turn(runs, rule) is some(next) and next != run {
    (early, late) = (min(run, next), max(run, next))
    (no_early, no_late) = (without_run(runs, early), without_run(runs, late))
    due_runs_commute(runs, early, late, rule)
    due_run_can_go(no_early, late - (runs.size - no_early.size), rule)
    due_run_can_go(no_late, early, rule)
  }
}
