// An importer with a proved claim, which stores each float's bits as the README advises. Its release
// proves the package's claims again, without the searches that the package keeps in proofs/found.
import local/runlist { RunList }

fn smoothed(readings: [F64]) -> RunList<u64> {
  claim result.size() == readings.size
  claim never panics except ["deep recursion"]
  claim terminates

  var list = RunList.of(readings.map(reading => reading.bits()))
  list.absorb_short_runs(2)
  list
}

expect smoothed([0.5, 0.5, 0.0 / 0.0, 0.5]) == RunList.filled(4, F64(0.5).bits())

fn smooth_from(edit list: RunList<u64>, start: Int) {
  proved require 0 <= start <= list.size()
  claim list.size() == (old list).size()
  claim every at in 0..start { list.items()[at] == (old list).items()[at] }
  claim never panics except ["deep recursion"]
  claim terminates

  list.absorb_short_runs_in(start, list.size(), 3)
}

// The package's claims say nothing of a test that edits something, but its calls still end.
fn last_reading_seen(list: RunList<u64>) -> u64? {
  claim never panics
  claim terminates

  var seen: u64? = none
  _ = list.first_match(0, list.size(), bits => {
    seen = bits
    bits == 0
  })

  seen
}

expect last_reading_seen(RunList<u64>.of([5, 0, 6, 7])) == 6

// A claim can rest on how a list prints.
fn shown(list: RunList<u64>) -> Text {
  claim if list.is_empty() { result == "[]" }

  "{list}"
}

fn main() {
  var list = smoothed([0.5, 0.5, 0.0 / 0.0, 1.5, 1.5])
  smooth_from(edit list, 3)
  Console.print("{shown(list)} {last_reading_seen(list) is none} {list.totals(0, 5)}")
}
