// Facts that the proofs cite. None of this is compiled.

part of runlist

proof fn expanded_in_parts<T: Owned>(runs: [Run<T>], at: Int) {
  require 0 <= at <= runs.size
  claim expanded(runs) == expanded(runs[..at]) + expanded(runs[at..])

  if at < runs.size { expanded_in_parts(runs[..runs.size - 1], at) }
}

proof fn expanded_ends<T: Owned>(runs: [Run<T>]) {
  require runs.size > 0, is_merged(runs)

  spec items = expanded(runs)
  claim items.size > 0
  claim items[0] == runs[0].value and items[items.size - 1] == runs[runs.size - 1].value

  if runs.size > 1 { expanded_ends(runs[..runs.size - 1]) }
}
