// Absorbing many short runs in one sweep, with the same result as taking the shortest each time.
//
// What happens to a run depends only on its two neighbors, and each of those changes only when it
// or the run beyond it is absorbed. Runs only get longer. So if a run's turn comes before that of
// the two runs on each side, nothing around it can change first, and it may as well go now.
// `due_run_can_go` proves that.

part of runlist

// Absorbing one run in the tree costs about as much as sweeping over this many.
const swept_per_absorbed = 128

// Counts the runs of fewer than `min_count` items, but may stop once it has found `enough`.
fn Tree.count_short_runs(self, min_count: Int, enough: Int) -> Int {
  proved require @is_sound(), enough > 0
  claim 0 <= result <= @size()

  if @summary().shortest >= min_count { return 0 }

  var found = 0
  if self is :leaf(leaf) {
    for run in 0..leaf.values.size { found += Int(leaf.length_of(run) < min_count) }
  } else if self is :branch(node) {
    for done, child in node.children {
      invariant 0 <= found < enough and found <= total_of(node.children[..done]).size

      proof first_are_fewer(node.children, done + 1)
      found += child.count_short_runs(min_count, enough - found)
      if found >= enough { break }
    }
  }

  found
}

// Whether a sweep would be quicker than absorbing the short runs one at a time.
fn Tree.is_worth_sweeping(self, min_count: Int) -> Bool {
  proved require @is_sound()

  enough = @summary().run_count / swept_per_absorbed + 1
  @count_short_runs(min_count, enough) >= enough
}

// Absorbs a range's short runs in a sweep if that's worth it, and returns whether it was.
inline fn Tree.sweep_if_quicker(edit self, start: Int, end: Int, min_count: Int) -> Bool {
  spec before = (old self).items()
  proved require @is_sound(), 0 <= start <= end <= @size()
  claim @is_sound()
  claim @items() == if result { smoothed_in(before, start, end, min_count) } else { before }

  // A sweep needs the whole run beyond each end of the range, as those are neighbors too.
  from = if start > 0 { @run_at(start - 1).start } else { start }
  to = if end < @size() { @run_at(end).end } else { end }
  around = @slice(from, to)
  if not around.is_worth_sweeping(min_count) { return false }

  proof {
    smoothing_is_local(before, from, start, end, to, min_count)
    smoothing_in_is_safe(before, start, end, min_count)
  }

  // Splicing in a whole tree would only copy its edges.
  swept = around.swept(Rule { min_count, keeps_first: start > 0, keeps_last: end < @size() })
  if to - from == @size() { self = swept } else { @splice(from, to, :tree(swept)) }
  true
}

// A run in a sweep, which borrows its value from the tree.
type Piece<T: Owned + Equal + Copy> { value: read T, count: Int }

// The length that decides its turn. A run of missing items is kept, so it counts as long. Testing a
// large value is slow, so that's skipped unless the sweep has read a short run of them.
inline fn Piece.rank(self, long: Int, has_missing: Bool) -> Int {
  if has_missing and is_missing(@value) { long } else { @count }
}

// Which runs a sweep absorbs. To sweep a range, it's also given the run that reaches outside it at
// each end. Those are kept however short they are, but can take in their neighbors.
type Rule { min_count: Int, keeps_first: Bool = false, keeps_last: Bool = false }

// How many runs on each side decide whether a run is due to be absorbed.
const reach = 2

// Absorbs each short run that's due, but for the last `waiting`, whose later neighbors are still
// to come. Those before `first` were already found not to be due. Returns the range of
// `pieces` that's left unused.
fn sweep<T: Owned + Equal + Copy>(
  edit pieces: [Piece<T>],
  first: Int,
  waiting: Int,
  rule: Rule,
  has_missing: Bool,
  outside: ProofOnly<Outside<T>>,
) -> (Int, Int) {
  spec done = outside.earlier.size
  spec before = outside.around(old pieces, [])
  proved require 0 <= first <= pieces.size,
    waiting == if outside.later.is_empty() { 0 } else { reach }
  proved require is_swept(before, done, done + first, rule),
    outcome(before, rule).size <= Int.max_value()
  claim 0 <= result.0 <= result.1 <= pieces.size <= result.1 + waiting
  claim is_swept(
    outside.around(pieces[..result.0], pieces[result.1..]),
    done,
    done + result.0,
    rule,
  )
  claim outcome(outside.around(pieces[..result.0], pieces[result.1..]), rule)
    == outcome(before, rule)

  prove identical(outside.around(pieces[..first], pieces[first..]), before)

  // The pieces that aren't kept. Once some have been passed on, the first is long in any case.
  free_start = Int(rule.keeps_first)
  free_end = pieces.size - Int(rule.keeps_last and waiting == 0)
  long = rule.min_count

  // Absorbed runs leave a gap, from `passed` up to `next`.
  var passed = first, next = first
  while next + waiting < pieces.size {
    spec runs = outside.around(pieces[..passed], pieces[next..])
    spec run = done + passed

    invariant 0 <= passed <= next <= pieces.size
    invariant is_swept(runs, done, run, rule)
    invariant outcome(runs, rule) == outcome(before, rule)
    decreases (pieces.size - (next - passed), pieces.size - next)

    piece = pieces[next]

    // A run that's kept, or absent at an end of the list, counts as long, and never goes first.
    first_earlier = min(
      if passed - 1 >= free_start { pieces[passed - 1].rank(long, has_missing) } else { long },
      if passed - 2 >= free_start { pieces[passed - 2].rank(long, has_missing) } else { long },
    )
    first_later = min(
      if next + 1 < free_end { pieces[next + 1].rank(long, has_missing) } else { long },
      if next + 2 < free_end { pieces[next + 2].rank(long, has_missing) } else { long },
    )
    is_free = (passed >= free_start) & (next < free_end)
    rank = piece.rank(long, has_missing)
    is_first = is_free & (rank < min(long, first_earlier)) & (rank <= first_later)

    next += 1
    (has_earlier, has_later) = (passed > 0, next < pieces.size)
    prove is_due(runs, run, rule) == (is_first and (has_earlier or has_later))
    if not is_first or not (has_earlier or has_later) {
      pieces[passed] = piece
      passed += 1
      prove identical(outside.around(pieces[..passed], pieces[next..]), runs)
      continue
    }

    proof sweep_absorbs(runs, done, run, rule)
    prove has_earlier == (run > 0) and has_later == (run + 1 < runs.size)
    earlier = pieces.get(passed - 1)?.count else 0
    later = pieces.get(next)?.count else 0
    if has_earlier and has_later and pieces[passed - 1].value == pieces[next].value {
      pieces[passed - 1].count += piece.count + later
      next += 1
    } else {
      pieces[if earlier >= later { passed - 1 } else { next }].count += piece.count
    }

    prove identical(outside.around(pieces[..passed], pieces[next..]), without_run(runs, run))

    // The run that grew, and those within reach of it, may now be due.
    spec gap = next - passed
    for back in 0..min(passed, reach + 1) {
      invariant done + passed == run - back and next == passed + gap
      invariant identical(outside.around(pieces[..passed], pieces[next..]), without_run(runs, run))

      (passed, next) = (passed - 1, next - 1)
      pieces[next] = pieces[passed]
    }
  }

  (passed, next)
}

// This tree, once its short runs have been absorbed. It's swept a leaf at a time, and the runs
// that are final are passed on, so that the work stays in the cache.
fn Tree.swept(self, rule: Rule) -> Tree<T> {
  proved require @is_sound()
  claim result.is_sound() and result.items() == rule.applied_to(@items())

  var swept = RunList<T>.new(), pieces = List<Piece<T>>(), has_missing = false
  leaves = @leaves()
  spec var outside = Outside<T> { earlier: [], later: stretches_in(leaves) }
  proof {
    prove identical(outside.around(pieces, []), stretches_in(leaves))
      and identical(leaves[0..], leaves)
    outcome_keeps_size(stretches_in(leaves), rule)
    unfold outcome(stretches_in(leaves), rule)
  }

  for number in 0..leaves.size {
    spec runs = outside.around(pieces, [])
    spec checked = if number < leaves.size { max(pieces.size - reach, 0) } else { pieces.size }

    invariant swept.items() == unrolled(outside.earlier)
      and outside.later == stretches_in(leaves[number..])
    invariant is_swept(runs, outside.earlier.size, outside.earlier.size + checked, rule)
    invariant outcome(runs, rule) == rule.applied_to(@items())

    leaf = read_in_order(leaves, number)
    first = max(pieces.size - reach, 0)
    leaf.add_pieces(edit pieces)
    has_missing = has_missing
      or pieces[first..].any(piece => piece.count < rule.min_count and is_missing(piece.value))
    spec outside = Outside { ..outside, later: stretches_in(leaves[number + 1..]) }
    proof leaf_comes_first(leaves, number)
    prove identical(outside.around(pieces, []), runs)

    waiting = if number + 1 < leaves.size { reach } else { 0 }
    (passed, next) = sweep(edit pieces, first, waiting, rule, has_missing, proof_only(outside))
    spec left = outside.around(pieces[..passed], pieces[next..])
    pieces.remove_range(passed, next)
    prove identical(outside.around(pieces, []), left)

    spec held = stretches_of(pieces)
    proof {
      outcome_keeps_size(left, rule)
      prove identical(left, outside.earlier + held + outside.later)
      unrolled_in_parts(outside.earlier, held)
      unrolled_in_parts(outside.earlier + held, outside.later)
    }

    done = swept.push_final(pieces, rule.min_count)
    pieces.remove_range(0, done)
    proof unrolled_in_parts(outside.earlier, held[..done])
    spec outside = Outside { ..outside, earlier: outside.earlier + held[..done] }
    prove identical(outside.around(pieces, []), left)
  }

  spec last = stretches_of(pieces)
  proof {
    prove identical(outside.around(pieces, []), outside.earlier + last)
    sweep_ends(outside.earlier + last, outside.earlier.size, rule)
    unrolled_in_parts(outside.earlier, last)
  }

  for done, piece in pieces {
    invariant swept.items() == unrolled(outside.earlier) + unrolled(last[..done])

    proof unrolled_around(last, done)
    swept.push(piece.value, piece.count)
  }

  swept.flush()
  take swept.tree
}

inline fn Leaf.add_pieces(self, edit pieces: List<Piece<T>>) {
  from self
  spec before = old pieces
  claim stretches_of(pieces) == stretches_of(before) + @stretches()

  for run, value in @values {
    invariant stretches_of(pieces) == stretches_of(before) + @stretches()[..run]

    pieces.push(Piece { value, count: @length_of(run) })
  }
}

// Pushes the first pieces, as far as they're final, and returns how many that was. A long run can't
// change once there are only long runs before it and another after it.
inline fn RunList.push_final(edit self, pieces: [Piece<T>], min_count: Int) -> Int {
  spec runs = stretches_of(pieces)
  proved require none_is_empty(runs), @size() + unrolled(runs).size <= Int.max_value()
  claim result == 0
    or (0 < result < pieces.size and every run in 0..result + 1 { runs[run].count >= min_count })
  claim @items() == (old self).items() + unrolled(runs[..result])

  var done = 0
  while done + 1 < pieces.size and min(pieces[done].count, pieces[done + 1].count) >= min_count {
    invariant done == 0
      or (0 < done < pieces.size and every run in 0..done + 1 { runs[run].count >= min_count })
    invariant @items() == (old self).items() + unrolled(runs[..done])

    proof unrolled_around(runs, done)
    @push(pieces[done].value, pieces[done].count)
    done += 1
  }

  done
}
