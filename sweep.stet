// Absorbing many short runs in one sweep, with the same result as taking the shortest each time.
//
// What happens to a run depends only on its two neighbors, and each of those changes only when it
// or the run beyond it is absorbed. Runs only get longer. So if a run's turn comes before that of
// the two runs on each side, nothing around it can change first, and it may as well go now.
// `due_run_can_go` proves that.

part of runlist

// Absorbing one run in the tree costs about as much as sweeping over this many.
const swept_per_absorbed = 128

// Counts the runs of fewer than `min_count` items, but may stop once it has found `enough`.
fn Tree.count_short_runs(self, min_count: Int, enough: Int) -> Int {
  proved require @is_sound(), enough > 0
  claim 0 <= result <= @size()

  if @summary().shortest >= min_count { return 0 }

  var found = 0
  if self is :leaf(leaf) {
    for run in 0..leaf.values.size { found += Int(leaf.length_of(run) < min_count) }
  } else if self is :branch(node) {
    for done, child in node.children {
      invariant 0 <= found < enough and found <= total_of(node.children[..done]).size

      proof first_are_fewer(node.children, done + 1)
      found += child.count_short_runs(min_count, enough - found)
      if found >= enough { break }
    }
  }

  found
}

// Whether a sweep would be quicker than absorbing the short runs one at a time.
fn Tree.is_worth_sweeping(self, min_count: Int) -> Bool {
  proved require @is_sound()

  enough = @summary().run_count / swept_per_absorbed + 1
  @count_short_runs(min_count, enough) >= enough
}

// Absorbs a range's short runs in a sweep if that's worth it, and returns whether it was. The slice
// ends with this call, so that edits after it needn't copy the nodes that the two share.
inline fn Tree.sweep_if_quicker(edit self, start: Int, end: Int, min_count: Int) -> Bool {
  spec before = (old self).items()
  proved require @is_sound(), 0 <= start <= end <= @size()
  claim @is_sound()
  claim @items() == if result { smoothed_in(before, start, end, min_count) } else { before }

  // A sweep needs the whole run beyond each end of the range, as those are neighbors too.
  from = if start > 0 { @run_at(start - 1).start } else { start }
  to = if end < @size() { @run_at(end).end } else { end }
  around = @slice(from, to)
  if not around.is_worth_sweeping(min_count) { return false }

  proof {
    smoothing_is_local(before, from, start, end, to, min_count)
    smoothing_in_is_safe(before, start, end, min_count)
  }

  // Splicing in a whole tree would only copy its edges.
  swept = around.swept(Rule { min_count, keeps_first: start > 0, keeps_last: end < @size() })
  if to - from == @size() { self = swept } else { @splice(from, to, :tree(swept)) }
  true
}

// Which runs a sweep absorbs. To sweep a range, it's also given the run that reaches outside it at
// each end, and keeps those.
type Rule { min_count: Int, keeps_first: Bool = false, keeps_last: Bool = false }

// The same rule for one leaf, whose ends are only kept if they're the tree's.
fn Rule.for_leaf(self, is_first: Bool, is_last: Bool) -> Rule {
  Rule { ..self, keeps_first: @keeps_first and is_first, keeps_last: @keeps_last and is_last }
}

// A run in a sweep, which borrows its value from the tree. The least rank has the first turn.
//
// The rank is the run's length, plus `kept_rank` if it's never to be absorbed, though it can take
// in its neighbors. A flag beside the length would make a piece half as large again, and a sweep
// slower.
type Piece<T: Owned + Equal + Copy> { value: read T, rank: u64 }

// This is more than any length or minimum.
const kept_rank: u64 = 1 << 63

inline fn Piece.count(self) -> Int { Int(@rank % kept_rank) }

inline fn Piece.is_kept(self) -> Bool { @rank >= kept_rank }

inline fn Piece.keep(edit self) {
  if not @is_kept() { @rank += kept_rank }
}

// Past an end of the list there's no piece, so none that could have an earlier turn.
inline fn rank_of<T: Owned + Equal + Copy>(pieces: [Piece<T>], at: Int) -> u64 {
  pieces.get(at)?.rank else kept_rank
}

// How many runs on each side decide whether a run is due to be absorbed.
const reach = 2

// Where a sweep has got to. Absorbed pieces leave a gap, from `passed` up to `next`.
type Gap { passed: Int, next: Int }

// Whether the next piece is short, has a neighbor, and has its turn before all within reach.
inline fn Gap.is_next_due<T: Owned + Equal + Copy>(
  self,
  pieces: [Piece<T>],
  min_count: Int,
) -> Bool {
  require 0 <= @passed <= @next < pieces.size

  rank = pieces[@next].rank
  first_earlier = min(rank_of(pieces, @passed - 1), rank_of(pieces, @passed - 2))
  first_later = min(rank_of(pieces, @next + 1), rank_of(pieces, @next + 2))
  is_first = (rank < min(u64(max(min_count, 0)), first_earlier)) & (rank <= first_later)
  is_first and (@passed > 0 or @next + 1 < pieces.size)
}

inline fn Gap.pass_next<T: Owned + Equal + Copy>(edit self, edit pieces: [Piece<T>]) {
  require 0 <= @passed <= @next < pieces.size

  pieces[@passed] = pieces[@next]
  (@passed, @next) = (@passed + 1, @next + 1)
}

// Gives the next piece to its longer neighbor, or joins all three if the two are equal.
inline fn Gap.absorb_next<T: Owned + Equal + Copy>(edit self, edit pieces: [Piece<T>]) {
  require 0 <= @passed <= @next < pieces.size

  rank = pieces[@next].rank
  @next += 1
  earlier = pieces.get(@passed - 1)?.count() else 0
  later = pieces.get(@next)?.count() else 0
  if @passed > 0 and @next < pieces.size and pieces[@passed - 1].value == pieces[@next].value {
    pieces[@passed - 1].rank += rank + u64(later)
    if pieces[@next].is_kept() { pieces[@passed - 1].keep() }
    @next += 1
  } else {
    pieces[if earlier >= later { @passed - 1 } else { @next }].rank += rank
  }
}

// Goes back over the piece that grew and those within reach of it, which may now be due.
inline fn Gap.step_back<T: Owned + Equal + Copy>(edit self, edit pieces: [Piece<T>]) {
  require 0 <= @passed <= @next <= pieces.size
  spec held = (old self).around(old pieces)
  claim @passed == max(old @passed - reach - 1, 0) and @next - @passed == old @next - old @passed
  claim identical(@around(pieces), held)

  for back in 0..min(@passed, reach + 1) {
    invariant @passed == old @passed - back and @next == old @next - back
    invariant identical(@around(pieces), held)

    (@passed, @next) = (@passed - 1, @next - 1)
    pieces[@next] = pieces[@passed]
  }
}

// Absorbs each piece that's due, but for the last `waiting`, whose later neighbors are still to
// come. Those before `first` were already found not to be due.
fn sweep<T: Owned + Equal + Copy>(
  edit pieces: List<Piece<T>>,
  first: Int,
  waiting: Int,
  min_count: Int,
  outside: ProofOnly<Outside<T>>,
) {
  require 0 <= first <= pieces.size, 0 <= waiting <= reach
  spec rule = outside.rule
  spec goal = outcome(outside.around(old pieces), rule)
  proved require min_count == rule.min_count, goal.size <= Int.max_value()
  proved require waiting == if outside.later.is_empty() { 0 } else { reach }
  proved require outside.fits(pieces, first)
  claim outside.fits(pieces, max(pieces.size - waiting, 0))
  claim pieces.is_empty() == (old pieces).is_empty()
  claim outcome(outside.around(pieces), rule) == goal

  var gap = Gap { passed: first, next: first }
  prove identical(gap.around(pieces), pieces)
  while gap.next + waiting < pieces.size {
    spec held = gap.around(pieces)
    spec runs = outside.around(held)

    invariant 0 <= gap.passed <= gap.next <= pieces.size
    invariant outside.fits(held, gap.passed) and outcome(runs, rule) == goal
    invariant held.is_empty() == (old pieces).is_empty()
    decreases (held.size, pieces.size - gap.next)

    spec run = outside.earlier.size + gap.passed
    if gap.is_next_due(pieces, min_count) {
      prove is_due(runs, run, rule)
      proof sweep_absorbs(runs, outside.earlier.size, run, rule)
      gap.absorb_next(edit pieces)
      prove identical(outside.around(gap.around(pieces)), without_run(runs, run))
      gap.step_back(edit pieces)
    } else {
      prove not is_due(runs, run, rule)
      gap.pass_next(edit pieces)
      prove identical(gap.around(pieces), held)
    }
  }

  spec left = gap.around(pieces)
  pieces.remove_range(gap.passed, gap.next)
  prove identical(pieces, left)
}

// This tree, once its short runs have been absorbed. It's swept a leaf at a time, and the runs
// that are final are passed on, so that the work stays in the cache.
fn Tree.swept(self, rule: Rule) -> Tree<T> {
  proved require @is_sound()
  claim result.is_sound() and result.items() == rule.applied_to(@items())

  var swept = RunList<T>.new(), pieces = List<Piece<T>>()
  leaves = @leaves()
  spec var outside = Outside<T> { rule, earlier: [], later: stretches_in(leaves) }
  proof {
    prove identical(outside.around(pieces), stretches_in(leaves)) and identical(leaves[0..], leaves)
    outcome_keeps_size(stretches_in(leaves), rule)
    unfold outcome(stretches_in(leaves), rule)
  }

  for number in 0..leaves.size {
    spec runs = outside.around(pieces)
    spec checked = if number < leaves.size { max(pieces.size - reach, 0) } else { pieces.size }

    invariant swept.items() == unrolled(outside.earlier)
      and outside.later == stretches_in(leaves[number..])
    invariant if number == 0 {
      pieces.is_empty() and outside.earlier.is_empty()
    } else {
      not pieces.is_empty()
    }

    invariant outside.rule == rule and outside.fits(pieces, checked)
    invariant outcome(runs, rule) == rule.applied_to(@items())

    first = max(pieces.size - reach, 0)
    is_last = number + 1 == leaves.size
    read_in_order(leaves, number).add_pieces(rule.for_leaf(number == 0, is_last), edit pieces)
    spec outside = Outside { ..outside, later: stretches_in(leaves[number + 1..]) }
    proof leaf_comes_first(leaves, number)
    prove identical(outside.around(pieces), runs)
    prove outside.later.is_empty() == is_last
    prove outside.marks(pieces)

    sweep(edit pieces, first, if is_last { 0 } else { reach }, rule.min_count, proof_only(outside))
    spec left = outside.around(pieces)
    spec held = stretches_of(pieces)
    proof {
      outcome_keeps_size(left, rule)
      prove identical(left, outside.earlier + held + outside.later)
      unrolled_in_parts(outside.earlier, held)
      unrolled_in_parts(outside.earlier + held, outside.later)
    }

    done = swept.push_final(pieces, rule.min_count)
    pieces.remove_range(0, done)
    proof unrolled_in_parts(outside.earlier, held[..done])
    spec outside = Outside { ..outside, earlier: outside.earlier + held[..done] }
    prove identical(outside.around(pieces), left)
  }

  spec last = stretches_of(pieces)
  proof {
    prove identical(outside.around(pieces), outside.earlier + last)
    sweep_ends(outside.earlier + last, outside.earlier.size, rule)
    unrolled_in_parts(outside.earlier, last)
  }

  for done, piece in pieces {
    invariant swept.items() == unrolled(outside.earlier) + unrolled(last[..done])

    proof unrolled_around(last, done)
    swept.push(piece.value, piece.count())
  }

  swept.flush()
  take swept.tree
}

// Adds a leaf's runs, and keeps those of missing items and those at the ends that the rule names.
inline fn Leaf.add_pieces(self, rule: Rule, edit pieces: List<Piece<T>>) {
  from self
  spec before = old pieces
  claim stretches_of(pieces) == stretches_of(before) + @stretches()
  claim every at in 0..pieces.size {
    pieces[at].is_kept()
      == if at < before.size {
        before[at].is_kept()
      } else {
        not (rule.start() <= at - before.size < rule.end(@values.size))
      }
  }

  first = pieces.size
  pieces.reserve(@values.size)
  for run, value in @values {
    invariant stretches_of(pieces) == stretches_of(before) + @stretches()[..run]
    invariant every at in 0..pieces.size {
      pieces[at].is_kept() == (at < before.size and before[at].is_kept())
    }

    // Testing a large value is slow, so that's skipped for a long run, which stays in any case.
    count = @length_of(run)
    var piece = Piece { value, rank: u64(count) }
    if count < rule.min_count and is_missing(value) { piece.keep() }
    pieces.push(piece)
  }

  if rule.keeps_first { pieces[first].keep() }
  if rule.keeps_last { pieces[pieces.size - 1].keep() }
}

// Pushes the first pieces, as far as they're final, and returns how many that was. A long run can't
// change once there are only long runs before it and another after it.
inline fn RunList.push_final(edit self, pieces: [Piece<T>], min_count: Int) -> Int {
  spec runs = stretches_of(pieces)
  proved require none_is_empty(runs), @size() + unrolled(runs).size <= Int.max_value()
  claim result == 0
    or (0 < result < pieces.size and every run in 0..result + 1 { runs[run].count >= min_count })
  claim @items() == (old self).items() + unrolled(runs[..result])

  var done = 0
  while done + 1 < pieces.size
      and min(pieces[done].count(), pieces[done + 1].count()) >= min_count {
    invariant done == 0
      or (0 < done < pieces.size and every run in 0..done + 1 { runs[run].count >= min_count })
    invariant @items() == (old self).items() + unrolled(runs[..done])

    proof unrolled_around(runs, done)
    @push(pieces[done].value, pieces[done].count())
    done += 1
  }

  done
}
