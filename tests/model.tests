// Compares a RunList with a plain list. The plain side calls nothing of the package's.
import random
import runlist { Match, Run, RunList, Span, Total }

// With only three values, neighbors are often equal.
type Shift = day | night | off

fn plain_runs(items: [Shift]) -> List<Run<Shift>> {
  items.chunks_by(item => item).map(chunk => Run { value: chunk[0], count: chunk.size })
}

fn plain_spans(items: [Shift]) -> List<Span<Shift>> {
  var spans = List<Span<Shift>>(), start = 0
  for run in plain_runs(items) {
    spans.push(Span { value: run.value, start, end: start + run.count })
    start += run.count
  }

  spans
}

fn expect_same(list: RunList<Shift>, plain: [Shift]) {
  runs = plain_runs(plain)
  expect list.to_list() == plain and list.size() == plain.size
  expect list.runs() == runs and list.run_count() == runs.size

  spans = plain_spans(plain)
  expect list.longest_run() == spans.min_by(span => (span.start - span.end, span.start))
  for index in -1..=plain.size { expect list.get(index) == plain.get(index) }

  expect list.run_at(-1) is none and list.run_at(plain.size) is none
  for span in spans {
    for index in span.start..span.end { expect list.run_at(index) == span }
  }
}

// The values of the runs that have an item in a range.
fn plain_values(items: [Shift]) -> List<Shift> { plain_runs(items).map(run => run.value) }

// A test that passes some values, and notes what it's asked.
type Asker { passing: List<Shift>, asked: List<Shift> = [] }

fn Asker.ask(edit self, shift: Shift) -> Bool {
  @asked.push(shift)
  @passing.has(shift)
}

// What was asked since the last call.
fn Asker.take_asked(edit self) -> List<Shift> { replace(edit @asked, []) }

// A range, the values that pass a test, and a minimum length.
type Question { start: Int, end: Int, passing: List<Shift>, min_length: Int }

fn plain_matches(items: [Shift], question: Question) -> List<Match> {
  var matches = List<Match>()
  for at in question.start..question.end {
    if not question.passing.has(items[at]) { continue }
    if edit matches.last() is some(last) and last.end == at {
      last.end += 1
    } else {
      matches.push(Match { start: at, end: at + 1 })
    }
  }

  matches
}

// How many of some items have to be read to know their first match, or that there's none.
fn plain_needed(items: [Shift], question: Question) -> Int {
  min_length = max(question.min_length, 1)
  var passed = 0
  for at, item in items {
    if passed + (items.size - at) < min_length { return at }
    if question.passing.has(item) {
      passed += 1
    } else {
      if passed >= min_length { return at + 1 }
      passed = 0
    }
  }

  items.size
}

fn plain_totals(items: [Shift]) -> List<Total<Shift>> {
  var counts = Map<Shift, Int>()
  for item in items { counts.increment(item) }
  counts.map((value, count) => Total { value, count })
}

fn expect_same_answers(list: RunList<Shift>, plain: [Shift], question: Question) {
  Question { start, end, passing, min_length } = question
  items = plain[start..end]
  matches = plain_matches(plain, question)
  long_enough = matches.filter(found => found.end - found.start >= min_length)
  var asker = Asker { passing }

  expect list.count(start, end, shift => asker.ask(shift)) == items.count(item => passing.has(item))
  expect asker.take_asked() == plain_values(items)

  expect list.all_matches(start, end, shift => asker.ask(shift), min_length) == long_enough
  expect asker.take_asked() == plain_values(items)

  expect list.first_match(start, end, shift => asker.ask(shift), min_length) == long_enough.first()
  expect asker.take_asked() == plain_values(items[..plain_needed(items, question)])

  backward = items.reversed()
  expect list.last_match(start, end, shift => asker.ask(shift), min_length) == long_enough.last()
  expect asker.take_asked() == plain_values(backward[..plain_needed(backward, question)])

  longest = matches.min_by(found => (found.start - found.end, found.start))
  expect list.longest_match(start, end, shift => asker.ask(shift)) == longest
  expect asker.take_asked() == plain_values(items)

  expect list.totals(start, end) == plain_totals(items)
}

test "a list holds the items that it was made of" (items: List<Shift>) {
  expect_same(RunList.of(items), items)
}

// Turns two generated numbers into a range of a list.
fn range_in(size: Size, a: u16, b: u16) -> (Int, Int) {
  start = Int(a) % (size + 1)
  (start, start + Int(b) % (size - start + 1))
}

test "a slice holds the items of its range" (items: List<Shift>, a: u16, b: u16) {
  (start, end) = range_in(items.size, a, b)
  expect_same(RunList.of(items).slice(start, end), items[start..end])
}

// Gives the run with this number the value of its longer neighbor, the earlier on a tie.
fn plain_absorb(edit items: List<Shift>, number: Int) {
  spans = plain_spans(items)
  neighbors = [number - 1, number + 1].filter(other => 0 <= other < spans.size)
  winner = neighbors.min_by(other => (spans[other].start - spans[other].end, other)) else return
  for at in spans[number].start..spans[number].end { items[at] = spans[winner].value }
}

fn plain_absorb_short(edit items: List<Shift>, min_count: Int) {
  loop {
    counts = plain_runs(items).map(run => run.count)
    shortest = counts.min() else return
    if counts.size == 1 or shortest >= min_count { return }
    plain_absorb(edit items, counts.find(shortest) else panic("the least count is one of them"))
  }
}

fn plain_absorb_short_in(edit items: List<Shift>, start: Int, end: Int, min_count: Int) {
  loop {
    spans = plain_spans(items)
    inside = spans.filter(span => start <= span.start and span.end <= end)
    shortest = inside.min_by(span => (span.end - span.start, span.start)) else return
    if spans.size == 1 or shortest.end - shortest.start >= min_count { return }
    plain_absorb(edit items, spans.count(span => span.end <= shortest.start))
  }
}

type Few = Int where 0 <= it <= 5

type Edit =
  | splice(u16, u16, List<Shift>)
  | insert(u16, Shift, Few)
  | push(Shift, Few)
  | append(List<Shift>)
  | fill(u16, u16, Shift)
  | set(u16, Shift)
  | remove_range(u16, u16)
  | remove(u16)
  | absorb_run_at(u16)
  | absorb_short_runs(Few)
  | absorb_short_runs_in(u16, u16, Few)

fn apply_to_both(edit list: RunList<Shift>, edit plain: List<Shift>, change: Edit) {
  match change {
    :splice(a, b, items) => {
      (start, end) = range_in(plain.size, a, b)
      list.splice(start, end, RunList.of(items))
      plain = plain[..start] + items + plain[end..]
    }
    :insert(a, value, count) => {
      at = Int(a) % (plain.size + 1)
      list.insert(at, value, count)
      for _ in 0..count { plain.insert(at, value) }
    }
    :push(value, count) => {
      list.push(value, count)
      for _ in 0..count { plain.push(value) }
    }
    :append(items) => {
      list.append(RunList.of(items))
      plain.extend(items)
    }
    :fill(a, b, value) => {
      (start, end) = range_in(plain.size, a, b)
      list.fill(start, end, value)
      for at in start..end { plain[at] = value }
    }
    :set(a, value) => if not plain.is_empty() {
      at = Int(a) % plain.size
      list.set(at, value)
      plain[at] = value
    }
    :remove_range(a, b) => {
      (start, end) = range_in(plain.size, a, b)
      list.remove_range(start, end)
      plain.remove_range(start, end)
    }
    :remove(a) => if not plain.is_empty() {
      at = Int(a) % plain.size
      expect list.remove(at) == plain.remove(at)
    }
    :absorb_run_at(a) => if not plain.is_empty() {
      at = Int(a) % plain.size
      list.absorb_run_at(at)
      plain_absorb(edit plain, plain_spans(plain).count(span => span.end <= at))
    }
    :absorb_short_runs(min_count) => {
      list.absorb_short_runs(min_count)
      plain_absorb_short(edit plain, min_count)
    }
    :absorb_short_runs_in(a, b, min_count) => {
      (start, end) = range_in(plain.size, a, b)
      list.absorb_short_runs_in(start, end, min_count)
      plain_absorb_short_in(edit plain, start, end, min_count)
    }
  }
}

test "it holds what a plain list does after the same edits" (
  items: List<Shift>,
  edits: List<Edit>,
) {
  var list = RunList.of(items), plain = copy items
  for change in edits {
    apply_to_both(edit list, edit plain, change)
    expect_same(list, plain)
  }
}

// A generated list fits in one leaf, so this makes one of about 700 runs.
fn long_roster(seed: u64) -> List<Shift> {
  var rng = random.new(seed)
  List.filled_by(1000, _ => Shift.all[rng.below(3)])
}

// Generated numbers lean toward 0, and these are spread over the whole list.
fn any_edit(edit rng: random.Rng) -> Edit {
  at = u16(rng.below(1 << 16))
  length = u16(rng.below(1 << rng.below(10)))
  value = Shift.all[rng.below(3)]
  items = copy long_roster(u64(at))[..rng.below(1 << rng.below(10))]
  match rng.below(10) {
    0 => :splice(at, length, items)
    1 => :insert(at, value, rng.below(6))
    2 => :push(value, rng.below(6))
    3 => :append(items)
    4 => :fill(at, length, value)
    5 => :set(at, value)
    6 => :remove_range(at, length)
    7 => :remove(at)
    8 => :absorb_short_runs_in(at, length, rng.below(6))
    else => :absorb_run_at(at)
  }
}

test "so does a list of many leaves" {
  seed = u64(each(0..20))
  var rng = random.new(seed), plain = long_roster(seed), list = RunList.of(plain)
  for _ in 0..60 {
    apply_to_both(edit list, edit plain, any_edit(edit rng))
    expect_same(list, plain)
  }

  apply_to_both(edit list, edit plain, :absorb_short_runs(2 + rng.below(4)))
  expect_same(list, plain)
}

test "questions get a plain list's answers after any edits" (
  items: List<Shift>,
  edits: List<Edit>,
  a: u16,
  b: u16,
  passing: List<Shift>,
  min_length: Few,
) {
  var list = RunList.of(items), plain = copy items
  for change in edits { apply_to_both(edit list, edit plain, change) }
  (start, end) = range_in(plain.size, a, b)
  expect_same_answers(list, plain, Question { start, end, passing, min_length })
}

test "so do those about a list of many leaves, some of whose runs were pushed" {
  seed = u64(each(0..20))
  var rng = random.new(seed), plain = long_roster(seed), list = RunList.of(plain)
  for _ in 0..30 {
    apply_to_both(edit list, edit plain, any_edit(edit rng))
    for _ in 0..rng.below(40) {
      apply_to_both(edit list, edit plain, :push(Shift.all[rng.below(3)], 1))
    }

    start = rng.below(plain.size + 1)
    end = min(start + rng.below(1 << rng.below(13)), plain.size)
    passing = Shift.all.filter(_ => rng.below(2) == 0)
    expect_same_answers(list, plain, Question { start, end, passing, min_length: rng.below(16) })
  }
}

test "so does every question about every roster of 5 shifts" {
  for code in 0..3.pow(5) {
    items = List.filled_by(5, at => Shift.all[code / 3.pow(at) % 3])
    list = RunList.of(items)
    for end in 0..=5 {
      for start in 0..=end {
        for min_length in 0..=6 {
          expect_same_answers(list, items, Question {
            start,
            end,
            passing: [:day, :night],
            min_length,
          })
        }
      }
    }
  }
}

fn without_nights(shift: Shift) -> Shift {
  if shift is :night { :day } else { shift }
}

test "mapping runs gives what mapping each item does" (items: List<Shift>) {
  expect_same(RunList.of(items).map(without_nights), items.map(without_nights))
}

fn covered(own: Shift, backup: Shift) -> Shift {
  if own is :off { backup } else { own }
}

test "zipping runs gives what zipping each item does" (pairs: List<(Shift, Shift)>) {
  own = RunList.of(pairs.map(pair => pair.0))
  backup = RunList.of(pairs.map(pair => pair.1))
  expect_same(own.zip(backup, covered), pairs.map(pair => covered(pair.0, pair.1)))
}

test "lists of many leaves are sliced, mapped, zipped and compared as their items are" {
  seed = u64(each(0..20))
  (own, backup) = (long_roster(seed), long_roster(seed + 1))
  var rng = random.new(seed), list = RunList<Shift>.new()
  for item in own { list.push(item) }

  (start, end) = (rng.below(500), 500 + rng.below(501))
  expect_same(list.slice(start, end), own[start..end])
  expect_same(list.map(without_nights), own.map(without_nights))
  expect_same(
    list.zip(RunList.of(backup), covered),
    List.filled_by(own.size, at => covered(own[at], backup[at])),
  )

  expect list == RunList.of(own) and list != RunList.of(own.reversed())
}

test "lists are equal when their items are" (a: List<Shift>, b: List<Shift>) {
  var pushed = RunList<Shift>.new()
  for item in a { pushed.push(item) }
  expect pushed == RunList.of(a)
  expect (pushed == RunList.of(b)) == (a == b)
  expect (pushed == RunList.of(a.reversed())) == (a == a.reversed())
}

test "absorbing agrees with a plain list for every roster of 7 shifts" {
  for code in 0..3.pow(7) {
    items = List.filled_by(7, at => Shift.all[code / 3.pow(at) % 3])
    for min_count in 2..=4 {
      var list = RunList.of(items), plain = copy items
      list.absorb_short_runs(min_count)
      plain_absorb_short(edit plain, min_count)
      expect list.to_list() == plain
    }
  }
}

test "absorbing agrees with a plain list in every range of every roster of 7 shifts" {
  min_count = each(2, 3, 4, 8)

  // The others are the same as these, with the shifts' names swapped.
  for code in 0..2 * 3.pow(5) {
    items = List.filled_by(7, at => Shift.all[code / 3.pow(at) % 3])
    original = RunList.of(items)
    for end in 0..=7 {
      for start in 0..=end {
        var list = copy original, plain = copy items
        list.absorb_short_runs_in(start, end, min_count)
        plain_absorb_short_in(edit plain, start, end, min_count)
        expect list.to_list() == plain
      }
    }
  }
}

// Among so many long runs, a few short ones are absorbed one at a time, and not in a sweep.
test "absorbing agrees with a plain list in a long range with short runs only at its ends" {
  var rng = random.new(u64(each(0..100)))
  ends = List.filled_by(2, _ => List.filled_by(6, _ => Shift.all[rng.below(3)]))
  var plain = ends[0] + List.filled_by(6000, at => Shift.all[at / 3 % 3]) + ends[1]
  var list = RunList.of(plain)
  (start, end) = (rng.below(6), plain.size - rng.below(6))
  list.absorb_short_runs_in(start, end, 3)
  plain_absorb_short_in(edit plain, start, end, 3)
  expect list.to_list() == plain
}

test "absorbing in a range spares the items outside it, and those of long runs" (
  runs: List<(Shift, Few)>,
  a: u16,
  b: u16,
  min_count: Few,
) {
  var list = RunList.of_runs(runs.map(((value, count)) => Run { value, count }))
  before = list.to_list()
  (start, end) = range_in(before.size, a, b)
  list.absorb_short_runs_in(start, end, min_count)

  after = list.to_list()
  expect after.size == before.size
  expect after[..start] == before[..start] and after[end..] == before[end..]
  for span in plain_spans(before) {
    if span.end - span.start >= min_count {
      expect after[span.start..span.end] == before[span.start..span.end]
    }
  }
}

test "absorbing in the whole list's range gives what absorb_short_runs does" (
  runs: List<(Shift, Few)>,
  min_count: u8,
) {
  var list = RunList.of_runs(runs.map(((value, count)) => Run { value, count })), whole = copy list
  list.absorb_short_runs_in(0, list.size(), min_count)
  whole.absorb_short_runs(min_count)
  expect list == whole
}

test "absorbing spares the runs that were long enough" (runs: List<(Shift, Few)>, min_count: Few) {
  original = RunList.of_runs(runs.map(((value, count)) => Run { value, count }))
  var list = copy original
  list.absorb_short_runs(min_count)

  expect list.size() == original.size()
  expect list.run_count() == 1 or list.runs().all(run => run.count >= min_count)
  for span in plain_spans(original.to_list()) {
    if span.end - span.start >= min_count {
      expect list.slice(span.start, span.end) == original.slice(span.start, span.end)
    }
  }
}
