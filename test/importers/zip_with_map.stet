// Zips a list of floats with its own map, which has to be known to have the same size.

must only panic explicitly

import local/runlist { RunList }

fn main() {
  var history = RunList<F64>.filled(24, 20.5)
  history = history.zip(history.map(x => max(x, 21.5)), (a, b) => min(a, b))
  Console.print("{history}")
}
