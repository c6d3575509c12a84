// Ways to make and write out lists, for all the other tests.
import runlist { Run, RunList }

pub const nan = 0.0 / 0.0

// A list with a letter for each item.
pub fn letters(text: Str) -> RunList<Char> { RunList.of(text.char_list()) }

// Writes out a list's runs, as in "a3 b1".
pub fn spelled(list: RunList<Char>) -> Text {
  list.runs().map(run => "{run.value}{run.count}").join(" ")
}

// A list of these values and counts, each of which is pushed in one call.
pub fn pushed<T: Owned + Equal + Copy>(runs: [(T, Int)]) -> RunList<T> { partly_pushed(runs, 0) }

// The same, but the first `stored` are given to `of_runs`. Pushed runs are kept apart from those.
pub fn partly_pushed<T: Owned + Equal + Copy>(runs: [(T, Int)], stored: Int) -> RunList<T> {
  var list = RunList.of_runs(runs[..stored].map(((value, count)) => Run { value, count })) catch _ {
    panic("a test's runs fit in a list")
  }

  for (value, count) in runs[stored..] { list.push(value, count) }
  list
}

// Repeats a list 2^50 times, in runs that share their memory.
pub fn endless<T: Owned + Equal + Copy>(take list: RunList<T>) -> RunList<T> {
  for _ in 0..50 { list.append(list) }
  list
}
