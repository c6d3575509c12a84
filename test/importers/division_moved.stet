// The README's other way around such a guard, for exact items: a function that uses no list.

must only panic explicitly

import local/runlist { RunList }

fn print_rates(steps: [Int]) {
  if steps.min() is some(least) and least > 0 {
    for step in steps { Console.print("{60 / step} an hour") }
  }
}

fn main() {
  print_rates(Env.args().filter_map(arg => arg.to_int()))

  var history = RunList<Int>.of([20, 20, 20])
  history.set(2, 21)
  Console.print("{history}")
}
