// Examples of the questions about a range, most of them on one machine's history.
import runlist { Match, RunList }
import ./helpers { partly_pushed }

type Status = up | down | service | slow

// It has 24 items.
fn history() -> RunList<Status> {
  runs: List<(Status, Int)> = [
    (:up, 5),
    (:down, 2),
    (:service, 3),
    (:up, 4),
    (:down, 5),
    (:slow, 1),
    (:up, 4),
  ]

  partly_pushed(runs, each(0..=runs.size))
}

fn is_up(status: Status) -> Bool { status is :up }

fn is_down(status: Status) -> Bool { status is :down }

fn is_out(status: Status) -> Bool { status is :down | :service }

fn spanning(start: Int, end: Int) -> Match { Match { start, end } }

test "the whole history is searched" {
  list = history()
  expect list.count(0, 24, is_out) == 10
  expect list.all_matches(0, 24, is_out) == [spanning(5, 10), spanning(14, 19)]
  expect list.first_match(0, 24, is_out) == spanning(5, 10)
  expect list.last_match(0, 24, is_out) == spanning(14, 19)
  expect list.longest_match(0, 24, is_out) == spanning(5, 10)

  expect list.count(0, 24, is_down) == 7
  expect list.longest_match(0, 24, is_down) == spanning(14, 19)
  expect list.first_match(0, 24, is_down, min_length: 3) == spanning(14, 19)
}

test "a minimum below 1 acts as 1" {
  (list, min_length) = (history(), each(0, -3, Int.min_value()))
  expect list.all_matches(0, 24, is_down, min_length) == [spanning(5, 7), spanning(14, 19)]
  expect list.first_match(0, 24, is_down, min_length) == spanning(5, 7)
  expect list.last_match(0, 24, is_down, min_length) == spanning(14, 19)
}

test "a range cuts the runs at its ends" {
  list = history()
  expect list.count(6, 18, is_out) == 8
  expect list.all_matches(6, 18, is_out) == [spanning(6, 10), spanning(14, 18)]
  expect list.longest_match(6, 18, is_out) == spanning(6, 10)
  expect list.longest_match(6, 24, is_out) == spanning(14, 19)

  expect list.last_match(0, 12, is_up) == spanning(10, 12)
  expect list.last_match(0, 12, is_up, min_length: 3) == spanning(0, 5)
  expect list.count(11, 13, is_up) == 2
  expect list.first_match(11, 13, is_up) == spanning(11, 13)
  expect list.all_matches(3, 21, _ => true) == [spanning(3, 21)]
}

test "a match is measured after it's cut" {
  (list, min_length) = (history(), each(5, Int.max_value()))
  expect list.all_matches(6, 18, is_out, min_length).is_empty()
  expect list.first_match(6, 18, is_out, min_length) is none
  expect list.last_match(6, 18, is_out, min_length) is none
}

fn totals_of(list: RunList<Status>, start: Int, end: Int) -> List<(Status, Int)> {
  list.totals(start, end).map(total => (total.value, Int(total.count)))
}

test "totals are in order of first appearance in the range" {
  list = history()
  expect totals_of(list, 0, 24) == [(:up, 13), (:down, 7), (:service, 3), (:slow, 1)]
  expect totals_of(list, 6, 22) == [(:down, 6), (:service, 3), (:up, 6), (:slow, 1)]
}

fn never_asked(_status: Status) -> Bool { panic("an empty range has no item to test") }

test "an empty range has nothing in it, and its test is never asked" {
  (list, at) = each((history(), 8), (history(), 24), (RunList<Status>.new(), 0))
  expect list.count(at, at, never_asked) == 0
  expect list.all_matches(at, at, never_asked).is_empty()
  expect list.first_match(at, at, never_asked) is none
  expect list.last_match(at, at, never_asked) is none
  expect list.longest_match(at, at, never_asked) is none
  expect list.totals(at, at).is_empty()
}

test "answers follow edits, and a copy keeps its own" {
  var list = history()
  before = copy list
  list.fill(10, 14, :service)
  list.push(:down, 2)
  expect list.count(0, 26, is_out) == 16
  expect list.all_matches(0, 26, is_out) == [spanning(5, 19), spanning(24, 26)]
  expect list.last_match(0, 26, is_out) == spanning(24, 26)

  expect before.count(0, 24, is_out) == 10 and before.count(0, 24, is_down) == 7
  expect before.all_matches(0, 24, is_out) == [spanning(5, 10), spanning(14, 19)]
  expect before.first_match(0, 24, is_out) == spanning(5, 10)
  expect before.last_match(0, 24, is_out) == spanning(14, 19)
  expect before.longest_match(0, 24, is_out) == spanning(5, 10)
}

data Unsure {}

fn is_surely_down(status: Status) -> Bool {
  if status is :slow { fail Unsure {} }
  status is :down
}

test "a test's failure reaches the caller, if it's asked of that run" {
  list = history()
  expect list.count(0, 24, is_surely_down) fails Unsure {}
  expect list.count(0, 19, is_surely_down) == 7
  expect list.all_matches(0, 24, is_surely_down, each(1, 99)) fails Unsure {}
  expect list.first_match(7, 24, is_surely_down) fails Unsure {}
  expect list.last_match(0, 24, is_surely_down) fails Unsure {}
  expect list.longest_match(0, 24, is_surely_down) fails Unsure {}
}

fn noting(status: Status, edit asked: List<Status>) -> Bool {
  asked.push(status)
  is_surely_down(status)
}

test "the search for the first match stops where that ends" {
  var asked = List<Status>()
  expect history().first_match(0, 24, status => noting(status, edit asked)) == spanning(5, 7)
  expect asked == [:up, :down, :service]
}

test "it also stops once too little is left to hold a match" {
  var asked = List<Status>()
  expect history().first_match(0, 24, status => noting(status, edit asked), 15) is none
  expect asked == [:up, :down, :service]
}

test "the search for the last match goes backward, and stops where that starts" {
  var asked = List<Status>()
  expect history().last_match(0, 19, status => noting(status, edit asked)) == spanning(14, 19)
  expect asked == [:down, :up]
}
