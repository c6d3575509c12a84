// The other tests' items are simple. These own memory, or are optional, or have an `==` that looks
// at less than all that they hold, which no proof covers.
import parallel
import random
import runlist { RunList }
import ./helpers { nan, pushed }

// Makes the same random edits to a list and to its items, and returns whether they still agree.
fn agrees_after_edits<T: Owned + Equal + Copy>(take list: RunList<T>, seed: u64) -> Bool {
  values = list.to_list()
  var rng = random.new(seed), plain = copy values
  for _ in 0..500 {
    value = values[rng.below(values.size)]
    start = rng.below(plain.size + 1)
    end = min(start + rng.below(4), plain.size)
    match rng.below(5) {
      0 => {
        list.push(value)
        plain.push(value)
      }
      1 => {
        list.insert(start, value)
        plain.insert(start, value)
      }
      2 => {
        list.fill(start, end, value)
        for at in start..end { plain[at] = value }
      }
      3 => {
        list.remove_range(start, end)
        plain.remove_range(start, end)
      }
      else => {
        list.append(list.slice(start, end))
        plain.append(copy plain[start..end])
      }
    }

    if list.get(start) != plain.get(start) { return false }
  }

  runs = list.runs()
  for at in 1..runs.size {
    if runs[at - 1].value == runs[at].value { return false }
  }

  list.to_list() == plain
    and list.zip(list.map(item => item), (_, item) => item) == list
    and answers_agree(list, plain)
    and absorbs_as_numbers_do(list, values)
}

// Absorbs in a range of a list, and of one that has a number for each different item.
fn absorbs_as_numbers_do<T: Owned + Equal + Copy>(take list: RunList<T>, values: [T]) -> Bool {
  var numbers = list.map(item => values.find(item))
  (start, end) = (list.size() / 4, list.size() / 2)
  list.absorb_short_runs_in(start, end, 3)
  numbers.absorb_short_runs_in(start, end, 3)
  list.map(item => values.find(item)) == numbers
}

// Asks every question about each different item of a list.
fn answers_agree<T: Owned + Equal + Copy>(list: RunList<T>, plain: [T]) -> Bool {
  var different = List<T>()
  for item in plain { different.push_unique(item) }
  totals = list.totals(0, plain.size)
  totals.map(total => total.value) == different and totals.all(total => {
    matches = list.all_matches(0, plain.size, item => item == total.value)
    total.count == plain.count(item => item == total.value)
      and total.count == list.count(0, plain.size, item => item == total.value)
      and total.count == matches.sum(found => found.length())
      and list.first_match(0, plain.size, item => item == total.value) == matches.first()
      and list.last_match(0, plain.size, item => item == total.value) == matches.last()
      and list.longest_match(0, plain.size, item => item == total.value)
        == matches.min_by(found => (-found.length(), found.start))
  })
}

// A list of several leaves.
fn mixture_of<T: Owned + Equal + Copy>(values: [T]) -> RunList<T> {
  var rng = random.new(0)
  RunList.of(List.filled_by(1000, _ => values[rng.below(values.size)]))
}

test "an item that's none isn't taken for a missing one" {
  expect agrees_after_edits(mixture_of<Int?>([none, 1, 2]), 1)
}

test "items can be sets" {
  crews: List<Set<Text>> = [Set.of(["Ann", "Bo"]), Set.of(["Bo", "Ann"]), Set()]
  expect agrees_after_edits(mixture_of(crews), 1)
}

test "items can be RunLists" {
  rows = [RunList.of([1, 1]), RunList.filled(2, 1), RunList.of([1, 2])]
  expect agrees_after_edits(mixture_of(rows), 1)
}

test "equal items read back as the first of their run, even those outside an edit" {
  var list = RunList.filled(3, Set.of([1, 2]))
  list.set(0, Set.of([2, 1]))
  expect list.get(2)?.keys() == [2, 1]
}

type Shift { name: Text, worker: Char }

Shift is Equal {
  fn equals(self, other: Self) -> Bool { @name == other.name }
}

test "so do those that absorbing joins, even outside its range" {
  var list = pushed([
    (Shift { name: "day", worker: 'a' }, 3),
    (Shift { name: "off", worker: 'a' }, 1),
    (Shift { name: "day", worker: 'b' }, 4),
  ])

  list.absorb_short_runs_in(3, 4, 2)
  expect list.runs().map(run => "{run.value.name} {run.value.worker} x {run.count}")
    == ["day a x 8"]
}

test "runs that are mapped to NaN stay apart, and their list isn't equal to its copy" {
  list = pushed([(1, 2), (2, 3)]).map(_ => nan)
  same = copy list
  expect "{list}" == "[NaN x 2, NaN x 3]" and list != same
}

test "a list of 0.0s is equal to one of -0.0s" { expect pushed([(0.0, 2)]) == pushed([(-0.0, 2)]) }

test "threads can edit their own copies of one list at the same time" {
  original = mixture_of<Text>(["day", "night", "off"])
  before = original.to_list()
  expect parallel.filled_by(8, seed => agrees_after_edits(original, u64(seed))).all(ok => ok)
  expect original.to_list() == before
}
