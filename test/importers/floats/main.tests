import local/runlist { RunList }
import ./plain { Plain }
import ./trial { Lengths, Trial, check_same }

test "0.0 and -0.0 share a run, and NaNs don't" {
  list = RunList.of([-0.0, 0.0, 0.0 / 0.0, 0.0 / 0.0])
  expect list.runs().map(run => Int(run.count)) == [2, 1, 1]
  expect list.get(1)?.bits() == F64(-0.0).bits()
}

test "an edit inside a run of NaNs splits it, even if it adds nothing" {
  var list = RunList.filled(10, 0.0 / 0.0)
  removed = each(0, 1)
  list.remove_range(7, 7 + removed)
  expect list.runs().map(run => Int(run.count)) == [7, 3 - removed]
}

test "absorbing in a range splits no run of NaNs" {
  var list = RunList.filled(4, 0.0 / 0.0)
  list.push(1.0)
  list.push(0.0 / 0.0, 4)
  list.absorb_short_runs_in(2, 2, 9)
  expect list.runs().map(run => Int(run.count)) == [4, 1, 4]
  list.absorb_short_runs_in(each(2, 4), each(5, 7), 9)
  expect list.runs().map(run => Int(run.count)) == [5, 4]
}

test "zeros that absorbing joins read back as the first, even those after the range" {
  var list = RunList.of([0.0, 0.0, 1.0, -0.0, -0.0])
  list.absorb_short_runs_in(2, 3, 2)
  expect list.run_count() == 1 and list.get(4)?.bits() == F64(0.0).bits()
}

test "0.0 and -0.0 share the total of the first in the range, and each run of NaNs has its own" {
  var list = RunList.of([0.0, 0.0 / 0.0, -0.0, 1.0, 0.0])
  list.push(0.0 / 0.0, 3)
  totals = list.totals(1, 8)
  expect totals.map(total => Int(total.count)) == [1, 2, 1, 3]
  expect totals[1].value.bits() == F64(-0.0).bits()
}

test "a list of floats agrees with the plain version" {
  var trial = Trial.new(1, each(Lengths.all), 300)
  for _ in 0..50 { expect trial.step() succeeds }
}

type Few = Int where 0 <= it <= 6

// Among so many long runs, a few short ones are absorbed one at a time, and not in a sweep.
test "a few short runs between NaNs go as in the plain version" (
  runs: List<(Few, Few)>,
  range: (Few, Few)?,
  min_count: Few,
) {
  var plain = Plain.new()
  for (value, count) in runs.first_items(12) {
    plain.push(if value < 3 { 0.0 / 0.0 } else { F64(value) }, count)
  }

  for at in 0..2000 { plain.push(F64(at % 5), 6) }

  var list = RunList.of_runs(plain.runs)
  if range is some((start, left)) {
    list.absorb_short_runs_in(start, list.size() - left, min_count)
    plain.absorb_short_runs_in(start, plain.size() - left, min_count)
  } else {
    list.absorb_short_runs(min_count)
    plain.absorb_short_runs(min_count)
  }

  expect check_same(list, plain, "the list") succeeds
}
