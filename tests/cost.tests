// What a call costs follows the runs and not the items. These lists are so long that a call which
// visited all that it shouldn't would run out of time or memory.
import runlist { Match, Run, RunList, Span, Total }
import sim
import tasks
import ./helpers { endless, nan, pushed }

// It has 2^51 runs, as does `endless_history`.
fn endless_runs() -> RunList<Int> { endless(RunList.of([1, 1, 2, 2])) }

const endless_size = 1 << 52
const places = [0, 4 * 123_456_789_012_345, endless_size / 2, endless_size - 8]

test "no lookup visits every run" {
  var list = endless_runs()
  added = each(0, 3)
  list.push(3, added)
  expect list.size() == endless_size + added and not list.is_empty()
  expect list.run_count() == endless_size / 2 + min(added, 1)
  expect list.longest_run()?.start == if added > 0 { endless_size } else { 0 }

  for at in places {
    expect list.get(at + 2) == 2
    expect list.run_at(at + 3) == Span { value: 2, start: at + 2, end: at + 4 }
    expect list.slice(at + 1, list.size()).size() == list.size() - at - 1
  }
}

test "the longest run is found without a visit to those before it" {
  var list = endless_runs()
  at = each(places)
  list.insert(at, 3, 3)
  expect list.longest_run() == Span { value: 3, start: at, end: at + 3 }
}

type Edit = splice | insert | push | append | fill | set | remove_range | remove | absorb_run_at

// Makes an edit from `at` on, and returns how many runs that should add.
fn make(edit list: RunList<Int>, change: Edit, at: Int) -> Int {
  end = endless_size - 4
  covered = (end - at) / 2
  match change {
    :splice => {
      list.splice(at, end, endless_runs())
      endless_size / 2 - covered
    }
    :insert => {
      list.insert(at + 1, 9, endless_size)
      2
    }
    :push => {
      list.push(9, endless_size)
      1
    }
    :append => {
      list.append(endless_runs())
      endless_size / 2
    }
    :fill => {
      list.fill(at, end, 9)
      1 - covered
    }
    :set => {
      list.set(at, 9)
      1
    }
    :remove_range => {
      list.remove_range(at, end)
      -covered
    }
    :remove => {
      list.remove(at)
      0
    }
    :absorb_run_at => {
      list.absorb_run_at(at + 2)
      -2
    }
  }
}

test "no edit visits every run, or every one that it adds or removes" {
  var original = endless_runs()
  original.push(3, each(0, 3))
  change = each(Edit.all)
  for at in places {
    var list = copy original
    added = make(edit list, change, at)
    expect list.run_count() == original.run_count() + added
  }
}

// Pushes only reach the tree once enough have gathered, which a single push never shows.
test "no push in a long series visits every run" {
  var list = endless_runs()
  for value in 3..1003 { list.push(value) }
  expect list.run_count() == endless_size / 2 + 1000
}

test "no call on whole runs visits every item" {
  unit = 1 << 49
  runs = List.filled_by(1024, at => Run { value: at, count: (1 + at % 2 * 2) * unit })
  var list = RunList.of_runs(runs)
  expect list.size() == 1 << 60 and list.runs() == runs and list == RunList.of_runs(runs)
  expect "{list}".starts_with("[0 x {unit}, 1 x {3 * unit}, ")
  expect list.map(value => value / 2).run_count() == 512
  expect list.zip(RunList.filled(1 << 60, 0), (a, b) => a + b) == list

  list.absorb_short_runs_in(0, 1 << 59, 2 * unit)
  expect list.run_count() == 768
  list.absorb_short_runs(2 * unit)
  expect list.run_count() == 512
}

test "a few short runs are absorbed without a visit to all the others" {
  var list = endless_runs()
  list.insert(1 << 40, 3)
  list.insert(2, 3)
  list.absorb_short_runs(2)
  expect list.run_count() == 1 << 51
  expect list.slice(0, 5).to_list() == [1, 1, 1, 2, 2] and list.get((1 << 40) + 1) == 2
}

type Status = up | down

fn endless_history() -> RunList<Status> {
  endless(RunList<Status>.of([:up, :up, :up, :down, :down]))
}

test "absorbing in a range doesn't visit the runs outside it" {
  var list = endless_history()
  half = list.size() / 2
  list.absorb_short_runs_in(half, half + 998, 3)
  expect list.run_at(half) == Span<Status> { value: :up, start: half, end: half + 998 }
  expect "{list.slice(half - 3, half + 1001)}" == "[up x 1, down x 2, up x 998, down x 2, up x 1]"
  expect list.run_count() == (1 << 51) - 398
}

test "a few short runs in a range are absorbed without a visit to the others in it" {
  var list = endless_history()
  list.insert(5 << 40, :down)
  list.insert(2 + (5 << 40), :down)
  list.absorb_short_runs_in(1, list.size() - 1, 1)
  expect list.run_count() == (1 << 51) + 2

  list.absorb_short_runs_in(1, list.size() - 1, 2)
  expect list.run_count() == 1 << 51
  expect "{list.slice((5 << 40) - 3, (5 << 40) + 6)}" == "[up x 1, down x 5, up x 2, down x 1]"
}

test "a few NaNs don't make absorbing visit all the other runs" {
  var list = endless(pushed([(1.0, 4), (2.0, 4)]))
  gaps = [1 << 50, 1 << 40, 8]
  for at in gaps {
    list.splice(at, at + 4, pushed([(nan, 1), (nan, 1), (3.0, 2)]))
  }

  if each(false, true) {
    list.absorb_short_runs_in(1, list.size() - 1, 3)
  } else {
    list.absorb_short_runs(3)
  }

  for at in gaps {
    expect "{list.slice(at, at + 8)}" == "[NaN x 1, NaN x 1, 2 x 6]"
  }
}

test "absorbing in a range visits neither the NaNs outside it nor the items of those inside" {
  gaps = endless(RunList.filled(1, nan))
  var list = copy gaps
  list.append(pushed([(nan, 1 << 40), (1.0, 1), (nan, 1)]))
  end = list.size()
  list.append(gaps)
  list.absorb_short_runs_in(gaps.size() - 1000, end + 1000, Int.max_value())
  expect list.run_count() == (1 << 51) + 2
  expect "{list.slice(end - 3, end + 1)}" == "[NaN x 2, NaN x 1, NaN x 1]"
}

fn is_down(status: Status) -> Bool { status is :down }

test "no question visits the runs outside its range, or those beyond a first or last match" {
  list = endless_history()
  expect list.run_count() == 1 << 51

  (size, half) = (list.size(), list.size() / 2)
  first = Match { start: half + 3, end: half + 5 }
  expect list.first_match(half, size, is_down) == first
  expect list.last_match(0, size, is_down) == Match { start: size - 2, end: size }
  expect list.count(half, half + 1000, is_down) == 400
  expect list.all_matches(half, half + 1000, is_down).size == 200
  expect list.longest_match(half, half + 1000, is_down) == first
  expect list.totals(half, half + 1000)
    == [Total<Status> { value: :up, count: 600 }, Total<Status> { value: :down, count: 400 }]

  // No match can be longer than its range.
  expect list.first_match(0, size, is_down, size + 1) is none
  expect list.last_match(0, size, is_down, size + 1) is none
}

test "no question visits every item" {
  size = each(1 << 60, Int.max_value())
  (list, whole) = (RunList.filled(size, Status.up), Match { start: 0, end: size })
  expect list.count(0, size, status => status is :up) == size
  expect list.all_matches(0, size, status => status is :up, size) == [whole]
  expect list.first_match(0, size, status => status is :up, size) == whole
  expect list.last_match(0, size, status => status is :up, size) == whole
  expect list.longest_match(0, size, status => status is :up) == whole
  expect list.totals(0, size) == [Total<Status> { value: :up, count: size }]
}

// Asks each question of a range in a way that has it look at every run, and find little.
fn ask_about(list: RunList<Int>, end: Int) -> Bool {
  list.count(0, end, item => item == 1) == end / 2
    and list.all_matches(0, end, item => item == 1, 3).is_empty()
    and list.first_match(0, end, item => item == 1, 3) is none
    and list.last_match(0, end, item => item == 1, 3) is none
    and list.longest_match(0, end, item => item == 1) == Match { start: 0, end: 2 }
    and list.totals(0, end).size == 2
}

test "no question copies out its range's runs" {
  list = endless_runs()
  expect tasks.isolated(limits: tasks.Limits { memory: 1_000_000 }, () => ask_about(list, 1 << 20))
}

test "doubling a list 60 times shares its runs" {
  var list = RunList.of([1, 2])
  for _ in 0..60 { list.append(list) }
  list.remove_range(1, list.size() - 2)
  expect list.to_list() == [1, 1, 2]
}

// Keeps 200 versions of a list, with one more edit in each.
fn versions(take list: RunList<Int>, keep: fn(RunList<Int>) -> RunList<Int>) -> Int {
  var kept = List<RunList<Int>>()
  for step in 0..200 {
    list.set(step * 7919 % list.size(), -1)
    kept.push(keep(list))
  }

  kept.size
}

test "edited copies share their memory" {
  list = RunList.of(List.filled_by(100_000, at => at))
  limits = tasks.Limits { memory: 10_000_000 }
  expect tasks.isolated(limits: limits, () => versions(list, same => copy same)) == 200

  // Lists that share nothing don't fit.
  sim.allow_panics(1)
  expect tasks.isolated(
    limits: limits,
    () => versions(list, other => other.map(item => item)),
  ) fails tasks.StopReport { .. }
}
