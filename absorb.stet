// Absorbing many short runs in one sweep, with the same result as taking the shortest each time.
//
// What happens to a run depends only on its two neighbors, and each of those changes only when it
// or the run beyond it is absorbed. Runs only get longer. So if a run's turn comes before that of
// the two runs on each side, nothing around it can change first, and it may as well go now.

part of runlist

// Absorbing one run in the tree costs about as much as sweeping over this many.
const swept_per_absorbed = 128

// Counts the runs of fewer than `min_count` items, but may stop once it has found `enough`.
fn Tree.count_short_runs(self, min_count: Int, enough: Int) -> Int {
  if @summary().shortest >= min_count { return 0 }

  var found = 0
  if self is :leaf(leaf) {
    for run in 0..leaf.values.size { found += Int(leaf.length_of(run) < min_count) }
  } else if self is :branch(node) {
    for child in node.children {
      found += child.count_short_runs(min_count, enough - found)
      if found >= enough { break }
    }
  }

  found
}

// Whether a sweep would be quicker than absorbing the short runs one at a time.
fn Tree.is_worth_sweeping(self, min_count: Int) -> Bool {
  enough = @summary().run_count / swept_per_absorbed + 1
  @count_short_runs(min_count, enough) >= enough
}

// A run in a sweep, which borrows its value from the tree.
type Piece<T: Owned + Equal + Copy> { value: read T, count: Int }

// How many runs on each side decide whether a run is due to be absorbed.
const reach = 2

// Absorbs each short run that's due, but for the last `waiting`, whose later neighbors are still
// to come. Those before `first` were already found not to be due. Returns the range of
// `pieces` that's left unused.
fn sweep<T: Owned + Equal + Copy>(
  edit pieces: [Piece<T>],
  first: Int,
  waiting: Int,
  min_count: Int,
) -> (Int, Int) {
  // Absorbed runs leave a gap, from `passed` up to `next`.
  var passed = first, next = first
  while next + waiting < pieces.size {
    piece = pieces[next]

    // A run that's missing at an end of the list, like a long one, is never absorbed first.
    earlier = pieces.get(passed - 1)?.count else min_count
    later = pieces.get(next + 1)?.count else min_count
    first_earlier = min(earlier, pieces.get(passed - 2)?.count else min_count)
    first_later = min(later, pieces.get(next + 2)?.count else min_count)
    is_due = (piece.count < min(min_count, first_earlier)) & (piece.count <= first_later)

    next += 1
    (has_earlier, has_later) = (passed > 0, next < pieces.size)
    if not is_due or not (has_earlier or has_later) {
      pieces[passed] = piece
      passed += 1
      continue
    }

    if has_earlier and has_later and pieces[passed - 1].value == pieces[next].value {
      pieces[passed - 1].count += piece.count + later
      next += 1
    } else {
      goes_earlier = has_earlier & ((not has_later) | (earlier >= later))
      pieces[if goes_earlier { passed - 1 } else { next }].count += piece.count
    }

    // The run that grew, and those within reach of it, may now be due.
    for _ in 0..min(passed, reach + 1) {
      (passed, next) = (passed - 1, next - 1)
      pieces[next] = pieces[passed]
    }
  }

  (passed, next)
}

// This tree, once its short runs have been absorbed. It's swept a leaf at a time, and the runs
// that are final are passed on, so that the work stays in the cache.
fn Tree.swept(self, min_count: Int) -> Tree<T> {
  var swept = RunList<T>.new(), pieces = List<Piece<T>>()
  leaves = @leaves()
  for number in 0..leaves.size {
    leaf = read_in_order(leaves, number)
    first = max(pieces.size - reach, 0)
    for run, value in leaf.values { pieces.push(Piece { value, count: leaf.length_of(run) }) }
    (passed, next) =
      sweep(edit pieces, first, if number + 1 < leaves.size { reach } else { 0 }, min_count)
    pieces.remove_range(passed, next)

    // A long run can't change once there are only long runs before it and another after it.
    var done = 0
    while done + 1 < pieces.size and min(pieces[done].count, pieces[done + 1].count) >= min_count {
      swept.push(pieces[done].value, pieces[done].count)
      done += 1
    }

    pieces.remove_range(0, done)
  }

  for piece in pieces { swept.push(piece.value, piece.count) }
  swept.flush()
  take swept.tree
}
