// Times the package on two machines' status histories for a year, and on the row formats of many
// sheets. The answers go to standard output, so that two builds can be compared, and the times to
// standard error.
import io
import random
import runlist { RunList }

const minute = 60
const hour = 60 * minute
const year = 365 * 24 * hour
const rows = 1_000_000
const fonts: List<Text> = ["Arial", "Calibri", "Times New Roman", "Courier New", "Helvetica Neue"]

type Status = running | idle | stopped | broken
type History = RunList<Status>

data Format { font: Text, points: Int, is_bold: Bool }

fn timed(name: Str, part: fn() -> Int) {
  start = Clock.monotonic()
  answer = part()
  io.print_error("{name.pad_end(16)}{(Clock.monotonic() - start).micros() / 1000} ms")
  Console.print("{name}: {answer}")
}

fn any_status(edit rng: random.Rng) -> Status { Status.all[rng.below(4)] }

// Calls `record` for each stretch of a year. A third of them are flickers of 1 to 5 seconds.
fn each_stretch(edit rng: random.Rng, record: fn(Status, Int)) {
  var left = year
  while left > 0 {
    seconds = min(left, 1 + rng.below(if rng.below(3) == 0 { 5 } else { 150 }))
    record(any_status(edit rng), seconds)
    left -= seconds
  }
}

fn look_up(history: History, edit rng: random.Rng) -> Int {
  var sum = 0
  for _ in 0..500_000 {
    if history.get(rng.below(year)) is some(status) { sum += Int(status) }
    if history.run_at(rng.below(year)) is some(span) { sum += span.end - span.start }
  }

  sum
}

// This has its own random numbers, so that the other parts' answers don't depend on it.
fn find_outages(history: History) -> Int {
  var rng = random.new(2), sum = 0
  for _ in 0..500_000 {
    if history.first_match(rng.below(year), year, status => status is :broken) is some(outage) {
      sum += outage.length()
    }
  }

  sum
}

fn correct(
  edit history: History,
  other: History,
  edit undo: Deque<History>,
  edit rng: random.Rng,
) -> Int {
  var sum = 0
  for edits in 1..=620_000 {
    kind = rng.below(31)
    seconds = 1 + rng.below(minute)
    at = rng.below(year - hour)
    if kind < 15 {
      history.fill(at, at + seconds, any_status(edit rng))
    } else if kind < 30 {
      history.insert(at, any_status(edit rng), seconds)
      start = rng.below(year)
      history.remove_range(start, start + seconds)
    } else {
      start = rng.below(year - hour)
      history.splice(at, at + hour, other.slice(start, start + hour))
    }

    if edits % 100 == 0 and history.longest_run() is some(span) { sum += span.start + span.end }
    if edits % 1000 == 0 {
      undo.push_back(history)
      if undo.size > 20 { _ = undo.pop_front() }
    }
  }

  sum + history.run_count()
}

fn compare(history: History, other: History) -> Int {
  var sum = 0
  for _ in 0..10 {
    is_down = history.map(status => status is :stopped | :broken)
    down_alone = is_down.zip(other, (down, status) => down and status is :running)
    for run in down_alone.runs() { sum += run.count * Int(run.value) + 1 }
  }

  sum
}

fn any_format(edit rng: random.Rng) -> Format {
  Format {
    font: fonts[rng.below(fonts.size)],
    points: 10 + rng.below(3),
    is_bold: rng.below(2) == 0,
  }
}

fn any_sheet(edit rng: random.Rng) -> RunList<Format> {
  var sheet = RunList<Format>.new()
  runs = 5 + rng.below(196)
  for _ in 1..runs { sheet.push(any_format(edit rng), 1 + rng.below(rows / runs)) }
  sheet.push(any_format(edit rng), rows - sheet.size())
  sheet
}

fn format_sheets(edit rng: random.Rng) -> Int {
  var sheets = List.filled_by(1000, _ => any_sheet(edit rng)), sum = 0
  for _ in 0..500_000 {
    edit sheet = sheets[rng.below(sheets.size)]
    count = 1 + rng.below(20)
    at = rng.below(sheet.size() - count)
    match rng.below(3) {
      0 => sheet.fill(at, at + count, any_format(edit rng))
      1 => sheet.insert(at, any_format(edit rng), count)
      else => sheet.remove_range(at, at + count)
    }

    if sheet.get(rng.below(sheet.size())) is some(format) {
      sum += format.font.size + format.points
    }
  }

  sum + sheets.sum(sheet => Int(sheet.run_count()))
}

fn digest(history: History) -> Int {
  var hash = 0
  for run in history.runs() { hash = hash *% 31 +% run.count *% 4 +% Int(run.value) }
  hash
}

fn main() {
  var rng = random.new(1), first = History.new(), second = History.new(), undo = Deque<History>()
  timed("push stretches", () => {
    each_stretch(edit rng, (status, seconds) => first.push(status, seconds))
    first.run_count()
  })

  timed("push seconds", () => {
    each_stretch(edit rng, (status, seconds) => {
      for _ in 0..seconds { second.push(status) }
    })

    second.run_count()
  })

  timed("look up", () => look_up(first, edit rng))
  timed("find outages", () => find_outages(first))
  timed("correct", () => correct(edit first, second, edit undo, edit rng))
  timed("map and zip", () => compare(first, second))
  timed("absorb", () => {
    first.absorb_short_runs(30)
    second.absorb_short_runs(30)
    first.run_count() + second.run_count()
  })

  timed("sheets", () => format_sheets(edit rng))
  Console.print("digests: {digest(first)} {digest(second)} {undo[0].run_count()}")
}
