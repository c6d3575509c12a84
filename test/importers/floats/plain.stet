// A plain version of the package, on one flat list of runs, which calls nothing of the package's.
// Unlike a list of items, it can stand for long runs, and it tells 0.0 from -0.0 and splits NaNs
// just as a RunList has to.
import local/runlist { Match, Run, Span }

pub type Plain { pub readonly runs: List<Run<F64>> = [] }

pub fn Plain.new() -> Plain { Plain {} }

pub fn Plain.filled(count: Int, value: F64) -> Plain {
  var plain = Plain {}
  plain.push(value, count)
  plain
}

pub fn Plain.size(self) -> Int { @runs.sum(run => Int(run.count)) }

pub fn Plain.push(edit self, value: F64, count: Int) {
  if count <= 0 { return }

  if edit @runs.last() is some(last) and last.value == value {
    last.count += count
  } else {
    @runs.push(Run { value, count })
  }
}

pub fn Plain.spans(self) -> List<Span<F64>> {
  var spans = List<Span<F64>>(), start = 0
  for run in @runs {
    spans.push(Span { value: run.value, start, end: start + run.count })
    start += run.count
  }

  spans
}

pub fn Plain.slice(self, start: Int, end: Int) -> Plain {
  var part = Plain {}
  for span in @spans() {
    part.push(span.value, min(span.end, end) - max(span.start, start))
  }

  part
}

pub fn Plain.splice(edit self, start: Int, end: Int, middle: Plain) {
  later = @slice(end, @size())
  self = @slice(0, start)
  for run in middle.runs + later.runs { @push(run.value, run.count) }
}

pub fn Plain.map(self, change: fn(F64) -> F64) -> Plain {
  var mapped = Plain {}
  for run in @runs { mapped.push(change(run.value), run.count) }
  mapped
}

pub fn Plain.zip(self, other: Plain, combine: fn(F64, F64) -> F64) -> Plain {
  (own, theirs) = (@spans(), other.spans())
  var zipped = Plain {}, i = 0, j = 0
  while i < own.size {
    end = min(own[i].end, theirs[j].end)
    zipped.push(combine(own[i].value, theirs[j].value), end - max(own[i].start, theirs[j].start))
    if own[i].end == end { i += 1 }
    if theirs[j].end == end { j += 1 }
  }

  zipped
}

// The matches of a slice that began at `offset`.
pub fn Plain.matches(self, offset: Int, test: fn(F64) -> Bool) -> List<Match> {
  var matches = List<Match>()
  for span in @spans() {
    if not test(span.value) { continue }
    if edit matches.last() is some(last) and last.end == offset + span.start {
      last.end = offset + span.end
    } else {
      matches.push(Match { start: offset + span.start, end: offset + span.end })
    }
  }

  matches
}

// The bits of each different value, and its number of items. Each run of NaNs is different.
pub fn Plain.totals(self) -> List<(u64, Int)> {
  var totals = List<(u64, Int)>(), seen = List<F64>()
  for run in @runs {
    if run.value.is_nan() {
      totals.push((run.value.bits(), run.count))
    } else if not seen.has(run.value) {
      seen.push(run.value)
      count = @runs.sum(other => if other.value == run.value { Int(other.count) } else { 0 })
      totals.push((run.value.bits(), count))
    }
  }

  totals
}

// Gives the run with this number to its longer neighbor, the earlier on a tie.
pub fn Plain.absorb(edit self, number: Int) {
  earlier = @runs.get(number - 1)?.count else 0
  later = @runs.get(number + 1)?.count else 0
  if earlier == 0 and later == 0 { return }

  short = @runs.remove(number)
  @runs[if earlier >= later { number - 1 } else { number }].count += short.count
  if 0 < number < @runs.size and @runs[number - 1].value == @runs[number].value {
    merged = @runs.remove(number)
    @runs[number - 1].count += merged.count
  }
}

// This and the next leave the runs of NaNs, however short they are.
pub fn Plain.absorb_short_runs(edit self, min_count: Int) {
  while @runs.size > 1
      and @runs.find_min_by(run => (run.value.is_nan(), run.count)) is some(shortest)
      and not @runs[shortest].value.is_nan()
      and @runs[shortest].count < min_count {
    @absorb(shortest)
  }
}

pub fn Plain.absorb_short_runs_in(edit self, start: Int, end: Int, min_count: Int) {
  while @runs.size > 1 {
    var shortest: Int? = none, least = min_count, at = 0
    for number, run in @runs {
      if start <= at and at + run.count <= end and run.count < least and not run.value.is_nan() {
        (shortest, least) = (number, run.count)
      }

      at += run.count
    }

    @absorb(shortest else return)
  }
}
