// Absorbing by a minimum length, in lists with items that aren't equal to themselves.
import runlist { RunList }

const nan = 0.0 / 0.0

// Pushes each run in one call.
fn pushed<T: Owned + Equal + Copy>(runs: [(T, Int)]) -> RunList<T> {
  var list = RunList<T>.new()
  for (value, count) in runs { list.push(value, count) }
  list
}

type Gap = one_at_a_time | in_one_call | zipped

fn hour_long_gap(gap: Gap) -> RunList<F64> {
  whole = pushed([(20.5, 100), (nan, 3600), (21.0, 100)])
  match gap {
    :one_at_a_time => pushed(whole.to_list().map(item => (item, 1)))
    :in_one_call => whole
    :zipped => whole.zip(RunList.of(List.filled_by(3800, at => at / 3)), (item, _) => item)
  }
}

test "a long gap stays, however it was made" {
  var list = hour_long_gap(each(Gap.all))
  before = "{list}"
  range: (Int, Int)? = each(none, (0, 3800), (50, 3750))
  if range is some((start, end)) {
    list.absorb_short_runs_in(start, end, 5)
  } else {
    list.absorb_short_runs(5)
  }

  expect "{list}" == before
}

test "a gap stays once an edit has split it" {
  var list = pushed([(20.5, 10), (nan, 6), (21.0, 10)])
  list.remove_range(13, 13)
  list.absorb_short_runs(5)
  expect "{list}" == "[20.5 x 10, NaN x 3, NaN x 3, 21 x 10]"
}

fn lone_nan() -> RunList<F64> { pushed([(1.0, 5), (nan, 1), (2.0, 1), (3.0, 4)]) }

test "a lone NaN stays, and the short run beside it goes" {
  var whole = lone_nan(), in_range = lone_nan()
  whole.absorb_short_runs(3)
  in_range.absorb_short_runs_in(5, 7, 3)
  expect "{whole}" == "[1 x 5, NaN x 1, 3 x 5]" and "{in_range}" == "{whole}"
}

test "a NaN is absorbed if it's asked for by its position" {
  var list = lone_nan()
  list.absorb_run_at(5)
  expect "{list}" == "[1 x 6, 2 x 1, 3 x 4]"
}

test "a short run can go into a neighbor of NaNs" {
  var list = pushed([(nan, 4), (1.0, 1)])
  list.absorb_short_runs(2)
  expect "{list}" == "[NaN x 5]"
}

data Reading { sensor: Char, value: F64 }

test "a record that holds a NaN stays, and keeps its other fields" {
  var list = pushed([
    (Reading { sensor: 'a', value: nan }, 2),
    (Reading { sensor: 'b', value: nan }, 2),
    (Reading { sensor: 'a', value: 1.0 }, 5),
  ])

  list.absorb_short_runs(3)
  expect list.runs().map(run => "{run.value.sensor} {run.value.value} x {run.count}")
    == ["a NaN x 2", "b NaN x 2", "a 1 x 5"]
}
