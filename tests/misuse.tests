// A caller's mistake has to stop the call, and never give a wrong list.
import runlist { RunList }
import sim
import tasks

const size = 3
const positions = [Int.min_value(), -1, 0, 1, size - 1, size, size + 1, Int.max_value()]

// Pushed runs are stored apart from the others, so this tries both.
fn each_short_list() -> RunList<Int> {
  var pushed = RunList.filled(2, 1)
  pushed.push(2)
  each(RunList.of([1, 1, 2]), pushed)
}

fn panics(call: concurrent fn()) -> Bool {
  sim.allow_panics(1)
  tasks.isolated(call) catch tasks.StopReport { reason: :panic, .. } { return true }
  false
}

type RangeCall =
  | slice
  | splice
  | fill
  | remove_range
  | absorb_short_runs_in
  | count
  | all_matches
  | first_match
  | last_match
  | longest_match
  | totals

fn RangeCall.make(self, take list: RunList<Int>, start: Int, end: Int) {
  match self {
    :slice => _ = list.slice(start, end)
    :splice => list.splice(start, end, RunList.of([9]))
    :fill => list.fill(start, end, 9)
    :remove_range => list.remove_range(start, end)
    :absorb_short_runs_in => list.absorb_short_runs_in(start, end, 2)
    :count => _ = list.count(start, end, item => item == 1)
    :all_matches => _ = list.all_matches(start, end, item => item == 1)
    :first_match => _ = list.first_match(start, end, item => item == 1)
    :last_match => _ = list.last_match(start, end, item => item == 1)
    :longest_match => _ = list.longest_match(start, end, item => item == 1)
    :totals => _ = list.totals(start, end)
  }
}

test "a range panics just if it's backward or outside the list" {
  (list, call) = (each_short_list(), each(RangeCall.all))
  (start, end) = (each(positions), each(positions))
  expect panics(() => call.make(list, start, end)) == (start < 0 or end < start or end > size)
}

type PositionCall = insert | set | remove | absorb_run_at

fn PositionCall.make(self, take list: RunList<Int>, at: Int) {
  match self {
    :insert => list.insert(at, 9)
    :set => list.set(at, 9)
    :remove => list.remove(at)
    :absorb_run_at => list.absorb_run_at(at)
  }
}

test "a position panics just if it's outside the list" {
  (list, call, at) = (each_short_list(), each(PositionCall.all), each(positions))
  last = if call is :insert { size } else { size - 1 }
  expect panics(() => call.make(list, at)) == (at < 0 or at > last)
}

type Growth = push | insert | append | splice

fn Growth.make(self, take list: RunList<Int>, count: Int) {
  match self {
    :push => list.push(2, count)
    :insert => list.insert(1, 9, count)
    :append => list.append(RunList.filled(count, 9))
    :splice => list.splice(1, 1, RunList.filled(count, 9))
  }
}

test "adding items panics just if their count is negative or the list would be too long" {
  room = Int.max_value() - size
  (list, call) = (each_short_list(), each(Growth.all))
  count = each(Int.min_value(), -1, 0, room, room + 1, Int.max_value())
  expect panics(() => call.make(list, count)) == (count < 0 or count > room)
}

test "zipping panics just if the sizes differ" {
  (list, other) = (each_short_list(), RunList.filled(each(0..=size + 1), 9))
  expect panics(() => _ = list.zip(other, (a, b) => a + b)) == (other.size() != size)
}
