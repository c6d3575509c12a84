// Facts that the proofs cite. None of this is compiled.

part of runlist

proof fn expanded_in_parts<T: Owned>(runs: [Run<T>], at: Int) {
  require 0 <= at <= runs.size
  claim expanded(runs) == expanded(runs[..at]) + expanded(runs[at..])

  if at < runs.size { expanded_in_parts(runs[..runs.size - 1], at) }
}

proof fn expanded_ends<T: Owned>(runs: [Run<T>]) {
  require runs.size > 0, is_merged(runs)

  spec items = expanded(runs)
  claim items.size > 0
  claim items[0] == runs[0].value and items[items.size - 1] == runs[runs.size - 1].value

  if runs.size > 1 { expanded_ends(runs[..runs.size - 1]) }
}

// The rest of a cursor's run comes next in the items.
proof fn cursor_reads<T: Owned>(cursor: Cursor, runs: [Run<T>], position: Int) {
  require cursor.is_at(runs, position)

  spec items = expanded(runs)
  claim (cursor.run < runs.size) == (position < items.size)
  claim if cursor.run < runs.size {
    end = position + runs[cursor.run].count - cursor.used
    end <= items.size and every i in position..end { items[i] == runs[cursor.run].value }
  }

  if cursor.run < runs.size { expanded_in_parts(runs, cursor.run + 1) }
}
