// An importer that proves its own guards, which mustn't make it prove the package's claims too.

must only panic explicitly

import local/runlist { RunList }

fn main() {
  var readings = RunList.of([0.5, 0.5, 0.0 / 0.0, 1.5, 1.5])
  if readings.size() > 0 { readings.set(0, 1.5) }
  readings.absorb_short_runs(2)
  Console.print("{readings}")
}
