// An importer that proves its own guards, which mustn't make it prove the package's claims too.

must only panic explicitly

import local/runlist { RunList }

fn smoothed(readings: [F64]) -> RunList<F64> {
  // A proved claim would have the package's proved too, and they don't hold for floats (see
  // "Releasing a program" in README.md).
  tested claim result.size() == readings.size

  var list = RunList.of(readings)
  if list.size() > 0 { list.set(0, 1.5) }
  list.absorb_short_runs_in(0, list.size() / 2, 2)
  list.absorb_short_runs(2)
  list
}

expect "{smoothed([0.5, 0.5, 0.0 / 0.0, 1.5, 1.5])}" == "[0.5 x 2, NaN x 1, 1.5 x 2]"

fn report(list: RunList<F64>) -> Text {
  size = list.size()
  count = list.count(0, size, reading => reading > 1.0)
  all = list.all_matches(0, size, reading => reading > 1.0)
  first = list.first_match(0, size, reading => reading > 1.0)
  last = list.last_match(0, size, reading => reading > 1.0)
  longest = list.longest_match(0, size, reading => reading > 1.0)
  "{count} {all.size} {first == last and last == longest} {list.totals(0, size).size}"
}

expect report(RunList.of([0.5, 1.5, 2.5])) == "2 1 true 3"

fn main() {
  list = smoothed([0.5, 0.5, 0.0 / 0.0, 1.5, 1.5])
  Console.print("{list} {report(list)}")
}
