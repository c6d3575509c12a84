// The size of a list has to be known after each call that makes or edits one, with no test at run
// time. The items are floats, so that can't come from the package's longer proofs.

must only panic explicitly

import local/runlist { RunList }

fn has_size(list: RunList<F64>, size: Int) {
  require list.size() == size

  Console.print("{size}")
}

fn make(list: RunList<F64>, items: [F64], start: Int, end: Int) {
  require 0 <= start <= end <= list.size()

  has_size(RunList.new(), 0)
  has_size(RunList.filled(end, 1.5), end)
  has_size(RunList.of(items), items.size)
  has_size(list.slice(start, end), end - start)
  has_size(list.map(item => item / 2), list.size())
  has_size(list.zip(list, (a, b) => a + b), list.size())
}

fn resize(edit list: RunList<F64>, other: RunList<F64>) {
  require list.size() == 24, other.size() == 10

  list.push(2.5, 6)
  has_size(list, 30)
  list.insert(7, 3.5, 2)
  has_size(list, 32)
  list.append(other)
  has_size(list, 42)
  list.splice(1, 4, other)
  has_size(list, 49)
  list.remove_range(20, 40)
  has_size(list, 29)
  list.remove(0)
  has_size(list, 28)
}

fn overwrite(edit list: RunList<F64>, at: Int) {
  require 0 <= at < list.size()

  size = list.size()
  list.fill(0, at, 4.5)
  list.set(at, 5.5)
  list.absorb_run_at(at)
  list.absorb_short_runs_in(at, size, 2)
  list.absorb_short_runs(3)
  has_size(list, size)
}

fn main() {
  var list = RunList<F64>.filled(24, 20.5)
  make(list, [1.0, 1.0, 2.0], 5, 12)
  resize(edit list, RunList.filled(10, 0.0 / 0.0))
  if list.size() > 9 { overwrite(edit list, 9) }
}
