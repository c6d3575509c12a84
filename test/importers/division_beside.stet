// A safe division, in the function that makes a list of Ints.

must only panic explicitly

import local/runlist { RunList }

fn main() {
  steps = Env.args().filter_map(arg => arg.to_int())
  if steps.min() is some(least) and least > 0 {
    for step in steps { Console.print("{60 / step} an hour") }
  }

  Console.print("{RunList<Int>.filled(24, 20)}")
}
