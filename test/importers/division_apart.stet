// A safe division, in a function that never touches the list of floats.

must only panic explicitly

import local/runlist { RunList }

fn print_rates(steps: [Int]) {
  if steps.min() is some(least) and least > 0 {
    for step in steps { Console.print("{60 / step} an hour") }
  }
}

fn main() {
  print_rates(Env.args().filter_map(arg => arg.to_int()))
  Console.print("{RunList<F64>.filled(24, 20.5)}")
}
