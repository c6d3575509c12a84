// Writing and reading flat lists of runs, for the calls that visit every run.

part of runlist

// Adds a run to a list of them, without leaving an empty run or two equal neighbors.
fn push_merged<T: Owned + Equal + Copy>(edit runs: List<Run<T>>, value: T, count: Count) {
  claim if is_merged(old runs) { is_merged(runs) }
  claim expanded(runs) == expanded(old runs) + repeated(value, count)

  if count == 0 { return }

  if runs.size > 0 and runs[runs.size - 1].value == value {
    runs[runs.size - 1].count += count
  } else {
    runs.push(Run { value, count })
  }
}

// A place in a list of runs, after `used` items of the run with this number.
type Cursor { run: Count = 0, used: Count = 0 }

fn Cursor.left_in_run<T: Owned>(self, runs: [Run<T>]) -> Int { runs[@run].count - @used }

// Passes over some items of the current run.
fn Cursor.advance<T: Owned>(edit self, runs: [Run<T>], count: Count) {
  @used += count
  if @used == runs[@run].count { self = Cursor { run: @run + 1 } }
}
