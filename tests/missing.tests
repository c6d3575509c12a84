// Absorbing by a minimum length, in lists with items that aren't equal to themselves.
import runlist { RunList }
import ./helpers { nan, pushed }

type Gap = one_at_a_time | in_one_call | zipped

fn hour_long_gap(gap: Gap) -> RunList<F64> {
  whole = pushed([(20.5, 100), (nan, 3600), (21.0, 100)])
  match gap {
    :one_at_a_time => pushed(whole.to_list().map(item => (item, 1)))
    :in_one_call => whole
    :zipped => whole.zip(RunList.of(List.filled_by(3800, at => at / 3)), (item, _) => item)
  }
}

test "a long gap stays, however it was made" {
  var list = hour_long_gap(each(Gap.all))
  before = "{list}"
  range: (Int, Int)? = each(none, (0, 3800), (50, 3750))
  if range is some((start, end)) {
    list.absorb_short_runs_in(start, end, 5)
  } else {
    list.absorb_short_runs(5)
  }

  expect "{list}" == before
}

test "a gap stays once an edit has split it" {
  var list = pushed([(20.5, 10), (nan, 6), (21.0, 10)])
  list.remove_range(13, 13)
  list.absorb_short_runs(5)
  expect "{list}" == "[20.5 x 10, NaN x 3, NaN x 3, 21 x 10]"
}

fn lone_nan() -> RunList<F64> { pushed([(1.0, 5), (nan, 1), (2.0, 1), (3.0, 4)]) }

test "a lone NaN stays, and the short run beside it goes" {
  var whole = lone_nan(), in_range = lone_nan()
  whole.absorb_short_runs(3)
  in_range.absorb_short_runs_in(5, 7, 3)
  expect "{whole}" == "[1 x 5, NaN x 1, 3 x 5]" and "{in_range}" == "{whole}"
}

test "a NaN is absorbed if it's asked for by its position" {
  var list = lone_nan()
  list.absorb_run_at(5)
  expect "{list}" == "[1 x 6, 2 x 1, 3 x 4]"
}

test "a short run can go into a neighbor of NaNs" {
  var list = pushed([(nan, 4), (1.0, 1)])
  list.absorb_short_runs(2)
  expect "{list}" == "[NaN x 5]"
}

// Prints a list once its short runs are absorbed, either in the whole list or in its whole range.
fn smoothed_text(take list: RunList<F64>, min_count: Int) -> Text {
  if each(false, true) {
    list.absorb_short_runs_in(0, list.size(), min_count)
  } else {
    list.absorb_short_runs(min_count)
  }

  "{list}"
}

test "a neighbor of NaNs is measured as it's stored" {
  one_at_a_time = pushed([(1.0, 2), (2.0, 1), (nan, 1), (nan, 1), (nan, 1)])
  expect smoothed_text(one_at_a_time, 2) == "[1 x 3, NaN x 1, NaN x 1, NaN x 1]"
  expect smoothed_text(pushed([(1.0, 2), (2.0, 1), (nan, 3)]), 2) == "[1 x 2, NaN x 4]"
}

test "NaNs that have taken in one run can be the longer neighbor of the next" {
  list = pushed([(1.0, 3), (2.0, 2), (nan, 3), (3.0, 1), (4.0, 3)])
  expect smoothed_text(list, 3) == "[1 x 3, NaN x 6, 4 x 3]"
}

test "two runs of NaNs don't merge when the run between them goes" {
  expect smoothed_text(pushed([(nan, 1), (1.0, 1), (nan, 1)]), 9) == "[NaN x 2, NaN x 1]"
}

test "where none stands for a missing reading, a short gap goes and a long one stays" {
  var list = RunList<F64?>.new()
  for item in [20.5, 20.5, nan, 20.5, nan, nan, nan, 21.0, 21.0] {
    list.push(if item.is_nan() { none } else { item })
  }

  list.absorb_short_runs(2)
  expect "{list.map(item => item else nan)}" == "[20.5 x 4, NaN x 3, 21 x 2]"
}

data Reading { sensor: Char, value: F64 }

test "a record that holds a NaN stays, and keeps its other fields" {
  var list = pushed([
    (Reading { sensor: 'a', value: nan }, 2),
    (Reading { sensor: 'b', value: nan }, 2),
    (Reading { sensor: 'a', value: 1.0 }, 5),
  ])

  list.absorb_short_runs(3)
  expect list.runs().map(run => "{run.value.sensor} {run.value.value} x {run.count}")
    == ["a NaN x 2", "b NaN x 2", "a 1 x 5"]
}

fn keeps<T: Owned + Equal + Copy>(missing: T, other: T) -> Bool {
  var list = pushed([(other, 3), (missing, 1), (other, 3)])
  list.absorb_short_runs(2)
  list.run_count() == 3
}

test "so does a NaN inside another kind of item, even one that copies share" {
  expect keeps<F64?>(nan, none)
    and keeps<List<F64>>([nan], [])
    and keeps((1, F32(nan)), (1, F32(0)))
  expect keeps(Frozen.of(nan), Frozen.of(1.0)) and keeps(RunList.of([nan]), RunList.of([1.0]))
}

type Few = Int where 0 <= it <= 6
type Value = missing | low | high

type Step =
  | push(Value, Few)
  | insert(u8, Value, Few)
  | remove_range(u8, Few)
  | append_slice(u8, Few)
  | zip_in_stretches(Few)

// Each missing reading has a sensor of its own, so that one can't pass for another.
fn reading(value: Value, sensor: Char) -> Reading {
  match value {
    :missing => Reading { sensor, value: nan }
    :low => Reading { sensor: 'a', value: 1.0 }
    :high => Reading { sensor: 'a', value: 2.0 }
  }
}

fn built(steps: [Step]) -> RunList<Reading> {
  var list = RunList<Reading>.new()
  for number, step in steps {
    (sensor, size) = (Char(u8.wrap(number)), list.size())
    match step {
      :push(value, count) => list.push(reading(value, sensor), count)
      :insert(at, value, count) => list.insert(at % (size + 1), reading(value, sensor), count)
      :remove_range(at, count) => list.remove_range(min(at, size), min(at + count, size))
      :append_slice(at, count) => list.append(list.slice(min(at, size), min(at + count, size)))
      :zip_in_stretches(length) => {
        list =
          list.zip(RunList.of(List.filled_by(size, at => at / (length + 1))), (item, _) => item)
      }
    }
  }

  list
}

test "no missing reading is overwritten, however the list was built" (
  steps: List<Step>,
  range: (u8, u8)?,
  min_count: Few,
) {
  var list = built(steps)
  (size, before) = (list.size(), list.to_list())

  // Short runs are swept if they're most of the list, and looked up if they're few.
  list.append(pushed([(reading(:low, 'a'), 9), (reading(:high, 'a'), 9)]))
  for _ in 0..each(0, 40) { list.append(list.slice(size, list.size())) }

  if range is some((earlier, later)) {
    list.absorb_short_runs_in(min(earlier, size), max(list.size() - later, size), min_count)
  } else {
    list.absorb_short_runs(min_count)
  }

  for at, item in before {
    if item.value.is_nan() { expect list.get(at) is some(now) and "{now}" == "{item}" }
  }
}
