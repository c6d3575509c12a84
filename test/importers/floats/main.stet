// A program that imports the package for lists of floats, which test/floats.sh tests, releases and
// runs. It compares the optimized package with a plain version, on long lists.
//
// It must have no proved claim, invariant or hard guard. Any of those would have the package's
// claims proved for floats, for which they don't hold (see "Releasing a program" in README.md).
import local/runlist { RunList }
import ./trial { Lengths, Trial, check }

// A run is absorbed into a neighbor whose value isn't equal to itself. Inserted at 1, it leaves a
// lone NaN before it, which is kept.
fn absorb_into_nan() {
  for (at, run_count) in [(0, 1), (1, 2), (4, 1)] {
    var list = RunList.filled(4, 0.0 / 0.0)
    list.insert(at, 7.5)
    list.absorb_short_runs(3)
    check(list.size() == 5 and list.run_count() == run_count, "the runs after absorbing")
    check(list.to_list().all(item => item.is_nan()), "the items after absorbing into a NaN")
  }
}

fn main() {
  absorb_into_nan()

  var seed: u64 = 0
  for lengths in Lengths.all {
    for (runs, trials, steps) in [(0, 20, 300), (300, 20, 300), (6000, 5, 200), (60_000, 1, 100)] {
      for _ in 0..trials {
        seed += 1
        var trial = Trial.new(seed, lengths, runs)
        for _ in 0..steps { trial.step() }
      }
    }
  }
}
