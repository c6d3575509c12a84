// Compares a RunList with a plain list. The plain side calls nothing of the package's.
import runlist { Run, RunList, Span }

// With only three values, neighbors are often equal.
type Shift = day | night | off

fn plain_runs(items: [Shift]) -> List<Run<Shift>> {
  items.chunks_by(item => item).map(chunk => Run { value: chunk[0], count: chunk.size })
}

fn plain_spans(items: [Shift]) -> List<Span<Shift>> {
  var spans = List<Span<Shift>>(), start = 0
  for run in plain_runs(items) {
    spans.push(Span { value: run.value, start, end: start + run.count })
    start += run.count
  }

  spans
}

fn expect_same(list: RunList<Shift>, plain: [Shift]) {
  runs = plain_runs(plain)
  expect list.to_list() == plain and list.size() == plain.size
  expect list.runs() == runs and list.run_count() == runs.size

  spans = plain_spans(plain)
  expect list.longest_run() == spans.min_by(span => (span.start - span.end, span.start))
  for index in -1..=plain.size {
    expect list.get(index) == plain.get(index)
    expect list.run_at(index) == spans.first_where(span => span.start <= index < span.end)
  }
}

test "a list holds the items that it was made of" (items: List<Shift>) {
  expect_same(RunList.of(items), items)
}

// Turns two generated numbers into a range of a list.
fn range_in(size: Size, a: u8, b: u8) -> (Int, Int) {
  start = Int(a) % (size + 1)
  (start, start + Int(b) % (size - start + 1))
}

test "a slice holds the items of its range" (items: List<Shift>, a: u8, b: u8) {
  (start, end) = range_in(items.size, a, b)
  expect_same(RunList.of(items).slice(start, end), items[start..end])
}

type Few = Int where 0 <= it <= 5

type Edit =
  | splice(u8, u8, List<Shift>)
  | insert(u8, Shift, Few)
  | push(Shift, Few)
  | append(List<Shift>)
  | fill(u8, u8, Shift)
  | set(u8, Shift)
  | remove_range(u8, u8)
  | remove(u8)

fn apply_to_both(edit list: RunList<Shift>, edit plain: List<Shift>, change: Edit) {
  match change {
    :splice(a, b, items) => {
      (start, end) = range_in(plain.size, a, b)
      list.splice(start, end, RunList.of(items))
      plain = plain[..start] + items + plain[end..]
    }
    :insert(a, value, count) => {
      at = Int(a) % (plain.size + 1)
      list.insert(at, value, count)
      for _ in 0..count { plain.insert(at, value) }
    }
    :push(value, count) => {
      list.push(value, count)
      for _ in 0..count { plain.push(value) }
    }
    :append(items) => {
      list.append(RunList.of(items))
      plain.extend(items)
    }
    :fill(a, b, value) => {
      (start, end) = range_in(plain.size, a, b)
      list.fill(start, end, value)
      for at in start..end { plain[at] = value }
    }
    :set(a, value) => if not plain.is_empty() {
      at = Int(a) % plain.size
      list.set(at, value)
      plain[at] = value
    }
    :remove_range(a, b) => {
      (start, end) = range_in(plain.size, a, b)
      list.remove_range(start, end)
      plain.remove_range(start, end)
    }
    :remove(a) => if not plain.is_empty() {
      at = Int(a) % plain.size
      expect list.remove(at) == plain.remove(at)
    }
  }
}

test "it holds what a plain list does after the same edits" (
  items: List<Shift>,
  edits: List<Edit>,
) {
  var list = RunList.of(items), plain = copy items
  for change in edits {
    apply_to_both(edit list, edit plain, change)
    expect_same(list, plain)
  }
}

fn without_nights(shift: Shift) -> Shift {
  if shift is :night { :day } else { shift }
}

test "mapping runs gives what mapping each item does" (items: List<Shift>) {
  expect_same(RunList.of(items).map(without_nights), items.map(without_nights))
}

fn covered(own: Shift, backup: Shift) -> Shift {
  if own is :off { backup } else { own }
}

test "zipping runs gives what zipping each item does" (pairs: List<(Shift, Shift)>) {
  own = RunList.of(pairs.map(pair => pair.0))
  backup = RunList.of(pairs.map(pair => pair.1))
  expect_same(own.zip(backup, covered), pairs.map(pair => covered(pair.0, pair.1)))
}

test "lists are equal when their items are" (a: List<Shift>, b: List<Shift>) {
  var pushed = RunList<Shift>.new()
  for item in a { pushed.push(item) }
  expect pushed == RunList.of(a)
  expect (pushed == RunList.of(b)) == (a == b)
  expect (pushed == RunList.of(a.reversed())) == (a == a.reversed())
}
