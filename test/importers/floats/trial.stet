// Makes the same random calls on a RunList and on the plain version, and compares every answer.
import random { Rng }
import local/runlist { Run, RunList, Span }
import ./plain { Plain }

pub data Mismatch { check: Text }

// The first two are equal but can be told apart, and the last isn't equal to itself.
const values = [0.0, -0.0, 1.0, 2.0, 3.0, 4.0, 0.0 / 0.0]

// How long the runs are. The package may store short ones and long ones differently.
pub type Lengths = flickers | seconds | minutes | days | mixed

pub type Trial {
  rng: Rng,
  lengths: Lengths,
  pub readonly list: RunList<F64>,
  plain: Plain,

  // An earlier copy, which no later edit may change.
  saved: RunList<F64>,
  saved_plain: Plain,
}

pub fn check(holds: Bool, name: Str) {
  if not holds { fail Mismatch { check: name } }
}

fn is_same_span(a: Span<F64>?, b: Span<F64>?) -> Bool {
  a.map(span => (span.value.bits(), span.start, span.end))
    == b.map(span => (span.value.bits(), span.start, span.end))
}

pub fn check_same(list: RunList<F64>, plain: Plain, name: Str) {
  runs = list.runs()
  check(list.size() == plain.size(), "the size of {name}")
  check(list.run_count() == plain.runs.size and runs.size == plain.runs.size, "the runs in {name}")
  for at, run in plain.runs {
    check(runs[at].count == run.count and runs[at].value.bits() == run.value.bits(), name)
  }

  longest = plain.spans().min_by(span => (span.start - span.end, span.start))
  check(is_same_span(list.longest_run(), longest), "the longest run of {name}")
}

pub fn Trial.new(seed: u64, lengths: Lengths, runs: Int) -> Trial {
  var trial = Trial {
    rng: random.new(seed),
    lengths,
    list: RunList.new(),
    plain: Plain.new(),
    saved: RunList.new(),
    saved_plain: Plain.new(),
  }

  trial.push_runs(runs)
  trial.saved = RunList.of_runs(trial.plain.runs)
  trial.saved_plain = trial.plain
  trial
}

fn Trial.any_value(edit self) -> F64 { values[@rng.below(values.size)] }

fn Trial.any_count(edit self) -> Int {
  limit = match @lengths {
    :flickers => 4
    :seconds => 60
    :minutes => 1100
    :days => 1_000_000
    :mixed => if @rng.below(100) == 0 { 1 << @rng.below(36) } else { 20 }
  }

  @rng.below(limit)
}

// Favors the edges of runs, and the ends of the list.
fn Trial.any_position(edit self) -> Int {
  at = @rng.below(@list.size() + 1)
  match @rng.below(12) {
    0 => 0
    1 => @list.size()
    2 => max(@list.size() - @any_count(), 0)
    3..=6 => @plain.runs[..@rng.below(@plain.runs.size + 1)].sum(run => Int(run.count))
    else => at
  }
}

// Most ranges cover a few runs, and the others any share of what's left of the list.
fn Trial.any_length(edit self, most: Int) -> Int {
  match @rng.below(10) {
    0 => @rng.below((most >> @rng.below(8)) + 1)
    1 => min(@any_count() * @rng.below(200), most)
    else => min(@any_count(), most)
  }
}

fn Trial.push_runs(edit self, runs: Int) {
  for _ in 0..runs {
    (value, count) = (@any_value(), @any_count())
    @list.push(value, count)
    @plain.push(value, count)
  }
}

fn Trial.splice_from_saved(edit self, start: Int, end: Int) {
  first = @rng.below(@saved.size() + 1)
  last = first + @any_length(@saved.size() - first)
  (part, plain_part) = (@saved.slice(first, last), @saved_plain.slice(first, last))
  check_same(part, plain_part, "a slice")
  @list.splice(start, end, part)
  @plain.splice(start, end, plain_part)
}

// The plain version takes quadratic time to absorb, so a long list only has a part absorbed.
fn Trial.absorb_short_runs(edit self, start: Int) {
  min_count = (@any_count() * @rng.below(4)) >> @rng.below(8)
  spans = @plain.slice(start, @list.size()).spans()
  end = start + (spans.first_items(3000).last()?.end else 0)
  var part = @list.slice(start, end), plain_part = @plain.slice(start, end)
  part.absorb_short_runs(min_count)
  plain_part.absorb_short_runs(min_count)
  check_same(part, plain_part, "an absorbed part")
  if min_count < @any_count() {
    @list.splice(start, end, part)
    @plain.splice(start, end, plain_part)
  }
}

// This works on copies, so that later steps still have short runs. The range is limited as above.
fn Trial.absorb_short_runs_in(edit self, start: Int) {
  min_count = (@any_count() * @rng.below(4)) >> @rng.below(8)
  spans = @plain.slice(start, @list.size()).spans()
  most = spans.first_items(3000 >> @rng.below(10)).last()?.end else 0
  end = start + most - @any_length(most) * @rng.below(2)
  var list = copy @list, plain = copy @plain
  list.absorb_short_runs_in(start, end, min_count)
  plain.absorb_short_runs_in(start, end, min_count)
  check_same(list, plain, "a list that was absorbed in a range")
}

// Checks the functions' arguments and their order, as well as the results.
fn Trial.map_and_zip(edit self) {
  limit = @any_value()
  var calls = List<u64>(), plain_calls = List<u64>()
  mapped = @list.map(value => capped(value, limit, edit calls))
  check_same(mapped, @plain.map(value => capped(value, limit, edit plain_calls)), "a map")

  size = min(@list.size(), @saved.size())
  zipped = @list.slice(0, size).zip(@saved.slice(0, size), (a, b) => capped(a, b, edit calls))
  (own, other) = (@plain.slice(0, size), @saved_plain.slice(0, size))
  check_same(zipped, own.zip(other, (a, b) => capped(a, b, edit plain_calls)), "a zip")
  check(calls == plain_calls, "the calls that map and zip make")
}

fn capped(value: F64, limit: F64, edit calls: List<u64>) -> F64 {
  calls.extend([value.bits(), limit.bits()])
  if value > limit { limit } else { value }
}

fn Trial.look_up(edit self) {
  spans = @plain.spans()
  for _ in 0..min(spans.size, 4) {
    span = spans[spans.size - 1 - @rng.below(max(spans.size >> @rng.below(8), 1))]
    for index in [span.start, span.end - 1] {
      check(is_same_span(@list.run_at(index), span), "run_at")
      check(@list.get(index)?.bits() == span.value.bits(), "get")
    }
  }
}

// NaNs pass the test, so that a match may cover several runs of them.
fn Trial.ask_questions(edit self) {
  start = @any_position()
  end = start + @any_length(@list.size() - start)
  (limit, min_length) = (@any_value(), @any_count())
  part = @plain.slice(start, end)
  matches = part.matches(start, value => not (value < limit))
  long_enough = matches.filter(found => found.end - found.start >= min_length)

  count = @list.count(start, end, value => not (value < limit))
  check(count == matches.sum(found => found.end - found.start), "count")
  all = @list.all_matches(start, end, value => not (value < limit), min_length)
  check(all == long_enough, "all_matches")
  first = @list.first_match(start, end, value => not (value < limit), min_length)
  check(first == long_enough.first(), "first_match")
  last = @list.last_match(start, end, value => not (value < limit), min_length)
  check(last == long_enough.last(), "last_match")
  longest = @list.longest_match(start, end, value => not (value < limit))
  check(longest == matches.min_by(found => (found.start - found.end, found.start)), "longest_match")
  totals = @list.totals(start, end).map(total => (total.value.bits(), Int(total.count)))
  check(totals == part.totals(), "totals")
}

// Makes one random call, and then compares the two lists.
pub fn Trial.step(edit self) {
  start = @any_position()
  end = start + @any_length(@list.size() - start)
  (value, count) = (@any_value(), @any_count())
  match @rng.below(21) {
    0..=3 => {
      @list.fill(start, end, value)
      @plain.splice(start, end, Plain.filled(end - start, value))
    }
    4..=7 => {
      @list.insert(start, value, count)
      @plain.splice(start, start, Plain.filled(count, value))
    }
    8..=10 => {
      @list.remove_range(start, end)
      @plain.splice(start, end, Plain.new())
    }
    11..=13 => @splice_from_saved(start, end)
    14 => @push_runs(@rng.below(1 << @rng.below(9)))
    15 | 16 => if start < @list.size() {
      @list.absorb_run_at(start)
      @plain.absorb(@plain.spans().count(span => span.end <= start))
    }
    17 => @absorb_short_runs(start)
    18 => @map_and_zip()
    19 => @absorb_short_runs_in(start)
    else => {
      check_same(@saved, @saved_plain, "an earlier copy")
      if @list.run_count() > @saved.run_count() / 2 { (@saved, @saved_plain) = (@list, @plain) }
    }
  }

  check_same(@list, @plain, "the list")
  @look_up()
  @ask_questions()
}
