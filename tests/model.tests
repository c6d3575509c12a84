// Compares a RunList with a plain list. The plain side calls nothing of the package's.
import runlist { Run, RunList, Span }

// With only three values, neighbors are often equal.
type Shift = day | night | off

fn plain_runs(items: [Shift]) -> List<Run<Shift>> {
  items.chunks_by(item => item).map(chunk => Run { value: chunk[0], count: chunk.size })
}

fn plain_spans(items: [Shift]) -> List<Span<Shift>> {
  var spans = List<Span<Shift>>(), start = 0
  for run in plain_runs(items) {
    spans.push(Span { value: run.value, start, end: start + run.count })
    start += run.count
  }

  spans
}

fn expect_same(list: RunList<Shift>, plain: [Shift]) {
  runs = plain_runs(plain)
  expect list.to_list() == plain and list.size() == plain.size
  expect list.runs() == runs and list.run_count() == runs.size

  spans = plain_spans(plain)
  expect list.longest_run() == spans.min_by(span => (span.start - span.end, span.start))
  for index in -1..=plain.size {
    expect list.get(index) == plain.get(index)
    expect list.run_at(index) == spans.first_where(span => span.start <= index < span.end)
  }
}

test "a list holds the items that it was made of" (items: List<Shift>) {
  expect_same(RunList.of(items), items)
}

// Turns two generated numbers into a range of a list.
fn range_in(size: Size, a: u8, b: u8) -> (Int, Int) {
  start = Int(a) % (size + 1)
  (start, start + Int(b) % (size - start + 1))
}

test "a slice holds the items of its range" (items: List<Shift>, a: u8, b: u8) {
  (start, end) = range_in(items.size, a, b)
  expect_same(RunList.of(items).slice(start, end), items[start..end])
}

// Gives the run with this number the value of its longer neighbor, the earlier on a tie.
fn plain_absorb(edit items: List<Shift>, number: Int) {
  spans = plain_spans(items)
  neighbors = [number - 1, number + 1].filter(other => 0 <= other < spans.size)
  winner = neighbors.min_by(other => (spans[other].start - spans[other].end, other)) else return
  for at in spans[number].start..spans[number].end { items[at] = spans[winner].value }
}

fn plain_absorb_short(edit items: List<Shift>, min_count: Int) {
  loop {
    counts = plain_runs(items).map(run => run.count)
    shortest = counts.min() else return
    if counts.size == 1 or shortest >= min_count { return }
    plain_absorb(edit items, counts.find(shortest) else panic("the least count is one of them"))
  }
}

type Few = Int where 0 <= it <= 5

type Edit =
  | splice(u8, u8, List<Shift>)
  | insert(u8, Shift, Few)
  | push(Shift, Few)
  | append(List<Shift>)
  | fill(u8, u8, Shift)
  | set(u8, Shift)
  | remove_range(u8, u8)
  | remove(u8)
  | absorb_run_at(u8)
  | absorb_short_runs(Few)

fn apply_to_both(edit list: RunList<Shift>, edit plain: List<Shift>, change: Edit) {
  match change {
    :splice(a, b, items) => {
      (start, end) = range_in(plain.size, a, b)
      list.splice(start, end, RunList.of(items))
      plain = plain[..start] + items + plain[end..]
    }
    :insert(a, value, count) => {
      at = Int(a) % (plain.size + 1)
      list.insert(at, value, count)
      for _ in 0..count { plain.insert(at, value) }
    }
    :push(value, count) => {
      list.push(value, count)
      for _ in 0..count { plain.push(value) }
    }
    :append(items) => {
      list.append(RunList.of(items))
      plain.extend(items)
    }
    :fill(a, b, value) => {
      (start, end) = range_in(plain.size, a, b)
      list.fill(start, end, value)
      for at in start..end { plain[at] = value }
    }
    :set(a, value) => if not plain.is_empty() {
      at = Int(a) % plain.size
      list.set(at, value)
      plain[at] = value
    }
    :remove_range(a, b) => {
      (start, end) = range_in(plain.size, a, b)
      list.remove_range(start, end)
      plain.remove_range(start, end)
    }
    :remove(a) => if not plain.is_empty() {
      at = Int(a) % plain.size
      expect list.remove(at) == plain.remove(at)
    }
    :absorb_run_at(a) => if not plain.is_empty() {
      at = Int(a) % plain.size
      list.absorb_run_at(at)
      plain_absorb(edit plain, plain_spans(plain).count(span => span.end <= at))
    }
    :absorb_short_runs(min_count) => {
      list.absorb_short_runs(min_count)
      plain_absorb_short(edit plain, min_count)
    }
  }
}

test "it holds what a plain list does after the same edits" (
  items: List<Shift>,
  edits: List<Edit>,
) {
  var list = RunList.of(items), plain = copy items
  for change in edits {
    apply_to_both(edit list, edit plain, change)
    expect_same(list, plain)
  }
}

fn without_nights(shift: Shift) -> Shift {
  if shift is :night { :day } else { shift }
}

test "mapping runs gives what mapping each item does" (items: List<Shift>) {
  expect_same(RunList.of(items).map(without_nights), items.map(without_nights))
}

fn covered(own: Shift, backup: Shift) -> Shift {
  if own is :off { backup } else { own }
}

test "zipping runs gives what zipping each item does" (pairs: List<(Shift, Shift)>) {
  own = RunList.of(pairs.map(pair => pair.0))
  backup = RunList.of(pairs.map(pair => pair.1))
  expect_same(own.zip(backup, covered), pairs.map(pair => covered(pair.0, pair.1)))
}

test "lists are equal when their items are" (a: List<Shift>, b: List<Shift>) {
  var pushed = RunList<Shift>.new()
  for item in a { pushed.push(item) }
  expect pushed == RunList.of(a)
  expect (pushed == RunList.of(b)) == (a == b)
  expect (pushed == RunList.of(a.reversed())) == (a == a.reversed())
}

test "absorbing agrees with a plain list for every roster of 7 shifts" {
  for code in 0..3.pow(7) {
    items = List.filled_by(7, at => Shift.all[code / 3.pow(at) % 3])
    for min_count in 2..=4 {
      var list = RunList.of(items), plain = copy items
      list.absorb_short_runs(min_count)
      plain_absorb_short(edit plain, min_count)
      expect list.to_list() == plain
    }
  }
}

test "absorbing spares the runs that were long enough" (runs: List<(Shift, Few)>, min_count: Few) {
  original = RunList.of_runs(runs.map(((value, count)) => Run { value, count }))
  var list = copy original
  list.absorb_short_runs(min_count)

  expect list.size() == original.size()
  expect list.run_count() == 1 or list.runs().all(run => run.count >= min_count)
  for span in plain_spans(original.to_list()) {
    if span.end - span.start >= min_count {
      expect list.slice(span.start, span.end) == original.slice(span.start, span.end)
    }
  }
}
