// Compares the optimized package with the plain version, on lists too long for a test.
import ../tests/trial { Lengths, Trial }

fn main() {
  var seed: u64 = 0
  for lengths in Lengths.all {
    for (runs, trials, steps) in [(0, 20, 300), (300, 20, 300), (6000, 5, 200), (60_000, 1, 100)] {
      for _ in 0..trials {
        seed += 1
        var trial = Trial.new(seed, lengths, runs)
        for _ in 0..steps { trial.step() }
      }
    }
  }
}
