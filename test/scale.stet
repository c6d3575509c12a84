// Times each kind of call on a list of a million runs and half a trillion items. A call whose cost
// followed the items, or an edit that visited every run, would never finish.
import random
import runlist { Run, RunList }

const runs = 1_000_000
const calls = 100_000

data WrongAnswer { check: Text }

fn check(holds: Bool, name: Str) {
  if not holds { fail WrongAnswer { check: name } }
}

fn timed<E>(name: Str, repeats: Int, call: fn() fails E) fails E {
  start = Clock.monotonic()
  for _ in 0..repeats { call() }
  Console.print("{name.pad_end(20)}{(Clock.monotonic() - start) / repeats}")
}

fn main() {
  var rng = random.new(1), list = RunList<Int>.new()
  source = List.filled_by(runs, number => Run { value: number, count: 1 + rng.below(1_000_000) })
  size = source.sum(run => Int(run.count))

  timed("of_runs", 1, () => list = RunList.of_runs(source))
  timed("get", calls, () => check(list.get(rng.below(size)) is not none, "get"))
  timed("longest_run", calls, () => check(list.longest_run() is not none, "longest_run"))
  timed("slice", calls, () => {
    start = rng.below(size / 2)
    check(list.slice(start, start + size / 2).size() == size / 2, "slice")
  })

  var edited = copy list
  timed("insert", calls, () => edited.insert(rng.below(size), -1))
  timed("remove", calls, () => { edited.remove(rng.below(size)) })
  timed("fill", calls, () => {
    start = rng.below(size - 1_000_000)
    edited.fill(start, start + 1_000_000, -2)
  })

  timed("rotate", calls, () => {
    cut = rng.below(size)
    edited.append(edited.slice(0, cut))
    edited.remove_range(0, cut)
  })

  check(edited.size() == size, "the size after the edits")
  check(list.runs() == source, "the original after its copy was edited")

  timed("map", 1, () => check(list.map(value => value / 2).run_count() == runs / 2, "map"))
  timed("zip", 1, () => check(list.zip(edited, (a, b) => a + b).size() == size, "zip"))
  timed("absorb_short_runs", 1, () => list.absorb_short_runs(500_000))
  check(list.size() == size and list.runs().all(run => run.count >= 500_000), "absorb_short_runs")
}
