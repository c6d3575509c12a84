// Making a list by `new` or `filled`, counting it, reading it out and printing it must bring in no
// proof that gets in an importer's way. So this has a claim, an invariant and a guard that takes
// the prover of claims, beside lists of exact and loose items.

must only panic explicitly

import local/runlist { RunList }

fn report<T: Owned + Equal + Copy + Shown>(steps: [Int], value: T) {
  if steps.min() is some(least) and least > 0 {
    for step in steps {
      for list in [RunList<T>.new(), RunList.filled(60 / step, value)] {
        counts = [list.size(), list.to_list().size, list.run_count(), list.runs().size]
        if not list.is_empty() { Console.print("{list} {counts}") }
      }
    }
  }
}

fn last_step(args: [Text]) -> List<Int> {
  claim result.size <= 1

  var steps = List<Int>()
  for arg in args {
    invariant steps.size <= 1

    if arg.to_int() is some(step) { steps = [step] }
  }

  steps
}

fn main() {
  steps = last_step(Env.args().map(arg => "{arg}"))
  report(steps, 20)
  report(steps, 0.0 / 0.0)
  report(steps, Set.of([1]))
}
