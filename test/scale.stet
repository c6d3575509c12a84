// Times each kind of call on a list of a million runs and half a trillion items. A call whose cost
// followed the items, or an edit that visited every run, would never finish. Each also has a limit,
// of at least some 30 times what it needs. The limits are multiples of the time that sorting a
// plain list takes, so they follow the machine's speed and not the package's.
import random
import runlist { Run, RunList }

const runs = 1_000_000
const calls = 100_000

data WrongAnswer { check: Text }

fn check(holds: Bool, name: Str) {
  if not holds { fail WrongAnswer { check: name } }
}

// Prints and returns the mean time of a call, and fails if that's over the limit.
fn timed<E>(name: Str, repeats: Int, limit: Duration, call: fn() fails E) -> ignorable Duration
    fails E | WrongAnswer {
  start = Clock.monotonic()
  for _ in 0..repeats { call() }
  time = (Clock.monotonic() - start) / repeats
  Console.print("{name.pad_end(20)}{time}")
  check(time <= limit, "the time of {name}")
  time
}

fn main() {
  var rng = random.new(1), list = RunList<Int>.new()
  source = List.filled_by(runs, number => Run { value: number, count: 1 + rng.below(1_000_000) })
  size = source.sum(run => Int(run.count))

  var sorted = copy source
  pass = timed("a plain sort", 1, forever, () => sorted.sort_by(run => run.count))
  check(sorted[0].count <= sorted[runs - 1].count, "a plain sort")
  (logarithmic, linear) = (pass / 50, pass * 50)

  timed("of_runs", 1, linear, () => list = RunList.of_runs(source))
  timed("get", calls, logarithmic, () => check(list.get(rng.below(size)) is not none, "get"))
  timed(
    "longest_run",
    calls,
    logarithmic,
    () => check(list.longest_run() is not none, "longest_run"),
  )
  timed("slice", calls, logarithmic, () => {
    start = rng.below(size / 2)
    check(list.slice(start, start + size / 2).size() == size / 2, "slice")
  })

  timed("first_match", calls, logarithmic, () => {
    found = list.first_match(rng.below(size / 2), size, value => value % 4 == 0)
    check(found is not none, "first_match")
  })

  timed("last_match", calls, logarithmic, () => {
    found = list.last_match(0, size - rng.below(size / 2), value => value % 4 == 0)
    check(found is not none, "last_match")
  })

  even = source.sum(run => if run.value % 2 == 0 { Int(run.count) } else { 0 })
  timed(
    "count",
    1,
    linear,
    () => check(list.count(0, size, value => value % 2 == 0) == even, "count"),
  )
  timed("all_matches", 1, linear, () => {
    check(list.all_matches(0, size, value => value % 2 == 0).size == runs / 2, "all_matches")
  })

  timed("longest_match", 1, linear, () => {
    check(list.longest_match(0, size, _ => true)?.length() == size, "longest_match")
  })

  digits = list.map(value => value % 10)
  timed("totals of 10", 1, linear, () => check(digits.totals(0, size).size == 10, "totals"))

  var edited = copy list
  timed("insert", calls, logarithmic, () => edited.insert(rng.below(size), -1))
  timed("remove", calls, logarithmic, () => { edited.remove(rng.below(size)) })
  timed("fill", calls, logarithmic, () => {
    start = rng.below(size - 1_000_000)
    edited.fill(start, start + 1_000_000, -2)
  })

  timed("rotate", calls, logarithmic, () => {
    cut = rng.below(size)
    edited.append(edited.slice(0, cut))
    edited.remove_range(0, cut)
  })

  check(edited.size() == size, "the size after the edits")
  timed("runs", 1, linear, () => check(list.runs() == source, "the original of an edited copy"))

  same = RunList.of_runs(source)
  timed("==", 1, linear, () => check(list == same, "=="))
  timed("map", 1, linear, () => check(list.map(value => value / 2).run_count() == runs / 2, "map"))
  timed("zip", 1, linear, () => check(list.zip(edited, (a, b) => a + b).size() == size, "zip"))

  edited = copy list
  timed("absorb, small range", calls / 10, logarithmic, () => {
    start = rng.below(size - 10_000_000)
    edited.absorb_short_runs_in(start, start + 10_000_000, 500_000)
  })

  edited = copy list
  timed("absorb, large range", 1, linear, () => edited.absorb_short_runs_in(1, size - 1, 500_000))
  inside = edited.runs()[1..edited.run_count() - 1]
  check(edited.size() == size and inside.all(run => run.count >= 500_000), "absorbing in a range")

  timed("absorb_short_runs", 1, linear, () => list.absorb_short_runs(500_000))
  check(list.size() == size and list.runs().all(run => run.count >= 500_000), "absorb_short_runs")

  // This is the sweep's worst case, as no run is due until it has read them all.
  list = RunList.of_runs(List.filled_by(runs, at => Run { value: at, count: runs - at }))
  timed("absorb, descending", 1, linear, () => list.absorb_short_runs(runs))
  check(list.runs().all(run => run.count >= runs), "absorbing runs that get shorter")
}
