// Times uses that are unlike those of year.stet, which tuning for that one could make slower.
import io
import random
import runlist { Run, RunList }

fn timed(name: Str, part: fn() -> Int) {
  start = Clock.monotonic()
  answer = part()
  io.print_error("{name.pad_end(24)}{(Clock.monotonic() - start).micros() / 1000} ms")
  Console.print("{name}: {answer}")
}

fn tiny_lists() -> Int {
  var sum = 0
  for number in 0..300_000 {
    var list = RunList.filled(10, number % 3)
    list.set(number % 10, 1)
    list.push(2)
    list.remove(0)
    sum += list.run_count() + list.slice(2, 7).map(item => item / 2).runs().size
  }

  sum
}

// Makes scattered edits to a list, and takes a copy before each if `is_copied`.
fn scatter<T: Owned + Equal + Copy>(runs: [Run<T>], edits: Int, is_copied: Bool) -> Int {
  var rng = random.new(2), list = RunList.of_runs(runs) catch _ { panic("the runs fit") }
  var earlier = RunList<T>.new()
  for _ in 0..edits {
    if is_copied { earlier = list }
    list.insert(rng.below(list.size()), runs[rng.below(runs.size)].value, 2)
  }

  list.run_count() + earlier.run_count()
}

fn push_and_edit() -> Int {
  var rng = random.new(3), list = RunList<Int>.new()
  for _ in 0..300_000 {
    list.push(rng.below(3), 5)
    list.set(list.size() - 1 - rng.below(5), 3)
  }

  list.run_count()
}

fn main() {
  numbers = List.filled_by(100_000, at => Run { value: at, count: 1 + at % 9 })
  skewed = List.filled_by(100_000, at => Run { value: at, count: 1 << (at / 2500) })
  words = numbers.map(run => Run<Text> { value: "word {run.value}", count: run.count })
  pages = words[..5000].map(run => Run { value: run.value.repeat(200), count: run.count })

  timed("tiny lists", tiny_lists)
  timed("push and edit", push_and_edit)
  timed("skewed lengths", () => scatter(skewed, 200_000, false))
  timed("numbers, each copied", () => scatter(numbers, 200_000, true))
  timed("words", () => scatter(words, 200_000, false))
  timed("words, each copied", () => scatter(words, 200_000, true))
  timed("pages", () => scatter(pages, 20_000, false))
  timed("pages, each copied", () => scatter(pages, 20_000, true))
}
