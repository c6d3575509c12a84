// An importer with a proved claim, which stores each float's bits as the README advises. Its release
// proves the package's claims again, without the searches that the package keeps in proofs/found.
import local/runlist { RunList }

fn smoothed(readings: [F64]) -> RunList<u64> {
  claim result.size() == readings.size
  claim never panics except ["deep recursion"]
  claim terminates

  var list = RunList.of(readings.map(reading => reading.bits()))
  list.absorb_short_runs(2)
  list
}

expect smoothed([0.5, 0.5, 0.0 / 0.0, 0.5]) == RunList.filled(4, F64(0.5).bits())

fn main() { Console.print("{smoothed([0.5, 0.5, 0.0 / 0.0, 1.5, 1.5])}") }
