// The README's way around a guard that's hard to prove, in a function that edits a list of floats.

must only panic explicitly

import local/runlist { RunList }

fn main() {
  steps = Env.args().filter_map(arg => arg.to_int())
  if steps.min() is some(least) and least > 0 {
    for step in steps {
      if step <= 0 { panic("the least step is above 0") }
      Console.print("{60 / step} an hour")
    }
  }

  var history = RunList<F64>.of([20.5, 20.5, 20.5])
  history.set(2, 21.0)
  Console.print("{history}")
}
