// Reading a whole tree, a leaf at a time.
//
// Nothing here may have a `proved require`, because every program that prints a list reaches this
// code. Once an importer needs the prover of claims, Stet proves each `proved require` that it can
// reach, even one that never runs. That can't be done for floats, and with any items it can keep
// the importer's own guards from being proved. So these functions say `claim if` instead.
//
// The same goes for all else that `new`, `filled`, the counts, `runs` and `to_list` reach.
// test/importers/light_calls.stet checks it, and README.md has more under "Releasing a program".

part of runlist

// The leaves in order. Printing reaches it, so it can't require a sound tree.
fn Tree.leaves(self) -> List<read Leaf<T>> {
  claim items_in(result) == @items()
  claim if @is_sound() {
    are_runs_of(stretches_in(result), @items())
      and stretches_in(result).size == @summary().run_count
  }

  var leaves = List<read Leaf<T>>()
  @collect_leaves(edit leaves)
  proof {
    leaves_unroll(leaves)
    fewest_are_merged(stretches_in(leaves))
  }

  leaves
}

// Adds a borrow of each leaf to a list, in order. Printing reaches it, so it can't require a
// sound tree.
fn Tree.collect_leaves(self, edit leaves: List<read Leaf<T>>) {
  from self
  spec before = old leaves
  claim items_in(leaves) == items_in(before) + @items()
  claim if @is_sound() {
    stretches_in(leaves).size == stretches_in(before).size + @summary().run_count
  }

  match self {
    :empty => {}
    :leaf(leaf) => leaves.push(leaf)
    :branch(node) => for done, child in node.children {
      invariant items_in(leaves) == items_in(before) + items_of(node.children[..done])
      invariant if @is_sound() {
        stretches_in(leaves).size
          == stretches_in(before).size + total_of(node.children[..done]).run_count
      }

      child.collect_leaves(edit leaves)
    }
  }
}

// Returns a leaf, and asks for the memory of those that will be read next. Printing reaches it,
// so it can't require that `number` is in range. That's proved at each call instead.
inline fn read_in_order<T: Owned + Equal + Copy>(
  leaves: [read Leaf<T>],
  number: Int,
) -> read Leaf<T> {
  claim identical(result, leaves[number])

  if leaves.get(number + 2) is some(leaf) { leaf.prefetch() }
  leaves[number]
}

// Adds the runs of a sound tree to an empty list. Printing reaches it, so it can't require either.
simd fn Tree.add_runs(self, edit runs: List<Run<T>>) {
  spec is_ready = @is_sound() and (old runs).is_empty()
  claim if is_ready {
    is_merged(runs) and expanded(runs) == @items() and runs.size == @summary().run_count
  }

  leaves = @leaves()
  for number in 0..leaves.size {
    invariant if is_ready { are_stretches(runs, stretches_in(leaves[..number])) }

    read_in_order(leaves, number).add_runs(edit runs)
  }

  proof if is_ready { expands_alike(runs, stretches_in(leaves)) }
}

inline fn Leaf.add_runs(self, edit runs: List<Run<T>>) {
  spec before = old runs
  claim before.is_prefix_of(runs) and are_stretches(runs[before.size..], @stretches())

  match @bounds {
    :narrow(slots) => for run, value in @values {
      runs.push(Run { value, count: slots[run + 1] - slots[run] })
    }
    :wide(slots) => for run, value in @values {
      runs.push(Run { value, count: slots[run + 1] - slots[run] })
    }
  }
}
