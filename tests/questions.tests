// Examples of the questions about a range, most of them on one machine's history.
import runlist { Run, RunList }

type Status = up | down | service | slow

// It has 24 items. Pushed runs are stored apart from the others, so this tries each share of them.
fn history() -> RunList<Status> {
  runs: List<Run<Status>> = [
    Run { value: :up, count: 5 },
    Run { value: :down, count: 2 },
    Run { value: :service, count: 3 },
    Run { value: :up, count: 4 },
    Run { value: :down, count: 5 },
    Run { value: :slow, count: 1 },
    Run { value: :up, count: 4 },
  ]

  stored = each(0..=runs.size)
  var list = RunList.of_runs(runs[..stored])
  for run in runs[stored..] { list.push(run.value, run.count) }
  list
}

fn is_up(status: Status) -> Bool { status is :up }

fn is_down(status: Status) -> Bool { status is :down }

fn is_out(status: Status) -> Bool { status is :down | :service }

test "the whole history is searched" {
  list = history()
  expect list.count(0, 24, is_out) == 10
  expect list.count(0, 24, is_down) == 7
}

test "a range cuts the runs at its ends" {
  list = history()
  expect list.count(6, 18, is_out) == 8
  expect list.count(11, 13, is_up) == 2
}

fn never_asked(_status: Status) -> Bool { panic("an empty range has no item to test") }

test "an empty range has nothing in it, and its test is never asked" {
  (list, at) = each((history(), 8), (history(), 24), (RunList<Status>.new(), 0))
  expect list.count(at, at, never_asked) == 0
}

test "answers follow edits, and a copy keeps its own" {
  var list = history()
  before = copy list
  list.fill(10, 14, :service)
  list.push(:down, 2)
  expect list.count(0, 26, is_out) == 16

  expect before.count(0, 24, is_out) == 10 and before.count(0, 24, is_down) == 7
}

data Unsure {}

fn is_surely_down(status: Status) -> Bool {
  if status is :slow { fail Unsure {} }
  status is :down
}

test "a test's failure reaches the caller, if it's asked of that run" {
  list = history()
  expect list.count(0, 24, is_surely_down) fails Unsure {}
  expect list.count(0, 19, is_surely_down) == 7
}
